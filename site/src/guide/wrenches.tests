import test_tabs { BrowserTab, css, open_tab }
import ../visitor {
  add_ring, banner, check, do_steps, drawn_as, go_to_ring, open_new_ring, open_ring, press,
  replace_bolt,
}

with test_tabs

fn expect_opening_checks(tab: BrowserTab, wrenches: Str, button: Str) {
  expect banner(tab)[..2] == [wrenches, "Opening checks"]
  expect tab.texts(css(".now button")) == [button, button.replace("Check", "Go on without")]
  expect tab.count(css(".worker, .plan .tag")) == 0
}

fn answer_banner(tab: BrowserTab, answer: Str) {
  tab.click(css(".banner .primary"))
  press(tab, [answer])
}

test "a pylon begins with a check of each wrench, and a later ring asks only for its new ones" {
  tab = open_new_ring(8, 2)
  expect_opening_checks(tab, "Wrenches A and B", "Check A")
  answer_banner(tab, "It passed")
  expect_opening_checks(tab, "Wrench B", "Check B")
  answer_banner(tab, "It passed")
  expect banner(tab) == ["Pass 1 · step 1 of 4", "400 N·m", "Tighten bolts 1 and 5 together."]
  press(tab, ["Undo", "Take it back"])
  expect_opening_checks(tab, "Wrench B", "Check B")
  answer_banner(tab, "It passed")

  add_ring(tab, bolts: 12, wrenches: 3)
  expect_opening_checks(tab, "Wrench C", "Check C")
  go_to_ring(tab, "Base")
  do_steps(tab, 1)
  expect banner(tab)[0] == "Pass 1 · step 2 of 4"
  go_to_ring(tab, "Ring 2")
  expect_opening_checks(tab, "Wrench C", "Check C")
}

test "the guide's list says which wrenches need their opening checks" {
  tab = open_new_ring(12, 3)
  check(tab, "A", "It passed")
  check(tab, "B", "It failed")
  expect tab.texts(css(".wrenches span"))
    == ["No bolts wait on a check", "Failed, and out of use", "Needs its opening check"]
}

test "rework waits for the opening checks, and one that fails stops work" {
  tab = open_new_ring(8, 2)
  replace_bolt(tab, 3)
  expect_opening_checks(tab, "Wrenches A and B", "Check A")
  answer_banner(tab, "It failed")
  expect banner(tab)[..2] == ["Wrench A failed its check", "Stop work"]
  expect banner(tab)[2].starts_with("No bolt of this ring is reopened.")
  expect drawn_as(tab, "reopened") == [3]
  answer_banner(tab, "It passed")
  expect_opening_checks(tab, "Wrench B", "Check B")
  answer_banner(tab, "It passed")
  expect banner(tab)[0] == "Replacing bolt 3 · step 1 of 5"
}

test "a check that's taken back in one tab takes the step away in another" {
  first = open_ring(8, 2)
  second = open_tab("/")
  expect second.is_visible("Done")
  press(first, ["Undo", "Take it back"])
  expect_opening_checks(second, "Wrench B", "Check B")
}

test "an older pylon asks for no check of a wrench that has tightened a bolt on any of its rings" {
  tab = visitor.open_saved(visitor.slack_rework)
  tab.click("Add a ring")
  tab.type("Wrenches", "3")
  tab.click(css("[data-cause=faulty_wrench] [aria-label='Remove step 2']"))
  tab.click("Save")
  expect_opening_checks(tab, "Wrench C", "Check C")
}

// With 8 bolts and 2 wrenches, a pass is 1 and 5, 3 and 7, 2 and 6, and then 4 and 8.
test "a failed check stops the crew, and then reopens just the bolts that it warned of" {
  tab = open_ring(8, 2)
  do_steps(tab, 2)
  check(tab, "B", "It passed")
  do_steps(tab, 3)
  expect tab.texts(css(".wrenches span"))
    == ["4 bolts wait on its next check", "3 bolts wait on its next check"]
  tab.click("Check wrench B")
  expect tab.texts(css(".stakes li")) == ["Base: bolts 5, 6, and 8"]
  tab.click("It failed")
  expect drawn_as(tab, "reopened") == [5, 6, 8]
  expect banner(tab)[1] == "Stop work" and tab.count(css("#done")) == 0
  expect banner(tab)[2].starts_with("The rework is on bolts 5, 6, and 8.")
  expect tab.is_visible("Failed, and out of use")

  tab.click("Check B")
  tab.click("It passed")
  expect banner(tab)
    == ["Redoing bolt 6 · step 1 of 2", "By hand", "Slacken the nut and inspect the thread"]
  do_steps(tab, 1)
  expect banner(tab)[1] == "400 N·m" and tab.texts(css(".worker b")) == ["Wrench B"]
  do_steps(tab, 4)
  expect banner(tab) == ["Redoing bolt 5 · step 2 of 2", "900 N·m", "Tighten it again"]
  do_steps(tab, 1)
  expect banner(tab)[0] == "Pass 2 · step 2 of 4" and drawn_as(tab, "reopened") == []
}

test "the check of a wrench that bolts wait on says not to use a spare, unless the wrench is out" {
  no_spare = "Check the wrench that tightened these bolts, not a spare. If it can't be checked, answer that it failed."
  tab = open_new_ring(8, 2)
  check(tab, "A", "It passed")
  tab.click("Check B")
  expect not tab.is_visible(no_spare)
  tab.click("It passed")
  do_steps(tab, 2)
  tab.click("Check wrench B")
  expect tab.texts(css(".stakes li")) == ["Base: bolts 5 and 7"] and tab.is_visible(no_spare)
  tab.click("It failed")
  tab.click("Check B")
  expect tab.has_text(css("dialog"), "It's out of use.") and not tab.is_visible(no_spare)
}

test "a check that's canceled records nothing" {
  tab = open_ring(8, 2)
  do_steps(tab, 1)
  tab.click("Check wrench A")
  tab.type("Note (optional)", "half typed")
  tab.press("escape")
  expect tab.texts(css(".wrenches span"))[0] == "1 bolt waits on its next check"
  tab.click("Check wrench B")
  expect tab.value("Note (optional)") == ""
}

test "a ring is finished only after its closing checks, and one that fails means another circuit" {
  tab = open_ring(4, 2)
  do_steps(tab, 6)
  expect banner(tab)[1] == "Closing checks"
  tab.click("Check A")
  tab.click("It passed")
  tab.click("Check B")
  tab.click("It failed")
  check(tab, "B", "It passed")
  expect drawn_as(tab, "reopened") == [3, 4]
  do_steps(tab, 4)
  expect banner(tab)[0] == "Final circuit 2 · step 1 of 2"
  do_steps(tab, 2)
  check(tab, "A", "It passed")
  expect banner(tab)[1] == "Closing checks"
  check(tab, "B", "It passed")
  expect banner(tab)[..2] == ["Every bolt is at 900 N·m", "Ring finished"]
}

test "a check and the stop that follows it write three or more bolts in a row as a run" {
  set_time_limit(120s)
  (bolts, wrenches, steps, letter, listed) = each(
    (120, 8, 15, "C", "bolts 31 to 45"),
    (8, 1, 5, "A", "bolts 1 to 3, 5, and 7"),
    (12, 1, 9, "A", "bolts 1 to 5, 7, 8, 10, and 11"),
    (8, 1, 6, "A", "bolts 1 to 3 and 5 to 7"),
    (8, 1, 1, "A", "bolt 1"),
  )
  tab = open_ring(bolts, wrenches)
  do_steps(tab, steps)
  tab.click("Check wrench {letter}")
  expect tab.texts(css(".stakes li")) == ["Base: {listed}"]
  tab.click("It failed")
  expect banner(tab)[2].starts_with("The rework is on {listed}.")
}
