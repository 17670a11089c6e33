// designer.tests has the double presses in the form, and test/late_press.py those that come late.
import test_tabs { BrowserTab, css, open_tab, wait }
import ./visitor { banner, do_steps, open_ring }

with test_tabs

test "a double press on Done counts once, and the step is still done after a reload" {
  tab = open_tab("/")
  tab.click("Done")
  tab.click("Done")
  wait(1s)
  tab.reload()
  expect tab.texts(css(".place")) == ["Pass 2 · step 6 of 10"]
}

fn hold_enter(tab: BrowserTab, button: Str) {
  tab.focus(button)
  tab.key_down("enter")
  for _ in 0..3 {
    wait(1s)
    tab.key_repeat("enter")
  }

  tab.key_up("enter")
}

test "holding Enter on Undo takes back one step" {
  tab = visitor.open_top()
  do_steps(tab, 3)
  hold_enter(tab, "Undo")
  expect banner(tab)[0] == "Pass 1 · step 3 of 4"
}

test "holding Enter on Done does one step, and pressing it again does the next" {
  tab = open_ring(8, 2)
  hold_enter(tab, "Done")
  expect banner(tab)[0] == "Pass 1 · step 2 of 4"
  tab.press("enter")
  expect banner(tab)[0] == "Pass 1 · step 3 of 4"
}

test "a second press on a dialog's button doesn't land on the step behind it" {
  tab = open_ring(8, 2)
  tab.click("Check wrench A")
  tab.click("It passed")
  tab.click("Done")
  expect banner(tab)[0] == "Pass 1 · step 1 of 4"
}

// Stet's pages drop a second press that lands on a control which the first one uncovered.
test "a double press on Check doesn't answer that the wrench passed" {
  set_time_limit(120s)
  tab = open_ring(16, 8)
  tab.resize(390, 700)
  do_steps(tab, 1)

  // The page is scrolled so that the answer will appear under the finger.
  tab.click("Check wrench A")
  wait(1s)
  answer = tab.bounding_box("It passed")
  tab.press("escape")
  tab.scroll_by(css(".wrenches"), 0.0, tab.bounding_box("Check wrench A").y - answer.y)
  wait(1s)
  expect tab.bounding_box("Check wrench A").overlaps(answer)

  if each(true, false) {
    tab.double_click("Check wrench A")
  } else {
    tab.tap("Check wrench A")
    wait(150ms)
    tab.tap("It passed")
  }

  expect tab.texts(css(".wrenches span"))[0] == "1 bolt waits on its next check"
}
