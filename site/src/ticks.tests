import test_tabs { BrowserTab, css, open_tab }
import ./visitor { banner, check, do_steps, open_file, open_ring, press, pylon_file }

with test_tabs

test "a ticked nut is still ticked after a look at the record" {
  tab = open_ring(4, 2)
  do_steps(tab, 4)
  tab.click("Nut 1 moved")
  tab.click("Record")
  tab.click("Guide")
  expect tab.is_checked("Nut 1 moved") and tab.texts(css("#done")) == ["1 nut moved"]
}

test "a ticked nut is still ticked after a reload, so the circuit is repeated" {
  tab = open_ring(4, 2)
  do_steps(tab, 4)
  tab.click("Nut 1 moved")
  tab.reload()
  do_steps(tab, 2)
  expect banner(tab)[0] == "Final circuit 2 · step 1 of 2"
}

// Each of these comes back to the step that it began on.
type Detour = reload | other_screen | new_tab | good_check | step_undone | two_steps_undone

fn take_back(tab: BrowserTab, times: Int) {
  for _ in 0..times { press(tab, ["Undo"]) }
}

fn ticked(tab: BrowserTab) -> List<Text> { tab.texts(css(".moved:has(:checked)")) }

// With 6 bolts and 2 wrenches, a circuit is 1 and 4, 2 and 5, and then 3 and 6.
test "a tick stays on its nut through any two detours" {
  set_time_limit(120s)
  var tab = open_ring(6, 2)
  do_steps(tab, 6)
  tab.click("Nut 4 moved")
  first = each(Detour.all)
  for detour in Detour.all.flat_map(second => [first, second]) {
    match detour {
      :reload => tab.reload()
      :other_screen => press(tab, ["Order", "Guide"])
      :new_tab => replace(edit tab, open_tab("/")).close()
      :good_check => check(tab, "B", "It passed")
      :step_undone => {
        do_steps(tab, 1)
        take_back(tab, 1)
      }
      :two_steps_undone => {
        do_steps(tab, 1)
        if ticked(tab).is_empty() { tab.click("Nut 2 moved") }
        do_steps(tab, 1)
        take_back(tab, 2)
      }
    }

    expect banner(tab)[0] == "Final circuit 1 · step 1 of 3" and ticked(tab) == ["Nut 4 moved"]
  }
}

test "Undo brings back a step's ticks, even if it was done on another device" {
  tab = open_ring(6, 2)
  do_steps(tab, 6)
  tab.click("Nut 4 moved")
  do_steps(tab, 1)
  phone = open_tab("/", browser: "phone")
  open_file(phone, pylon_file(tab))
  take_back(phone, 1)
  expect ticked(phone) == ["Nut 4 moved"]
}

test "a tick isn't carried over to the next pylon of the same design" {
  tab = open_ring(6, 2)
  unstarted = pylon_file(tab)
  do_steps(tab, 6)
  tab.click("Nut 4 moved")
  open_file(tab, unstarted)
  do_steps(tab, 6)
  expect banner(tab)[0] == "Final circuit 1 · step 1 of 3" and ticked(tab) == []
}

test "a tick stays on its nut when a change of crew splits the step" {
  tab = open_ring(12, 4)
  do_steps(tab, 7)
  for nut in [2, 5] { tab.click("Nut {nut} moved") }
  check(tab, "D", "It passed")
  visitor.stand_down(tab, "D")
  expect ticked(tab) == ["Nut 2 moved"]
  tab.click("Nut 2 moved")
  expect tab.texts(css("#done")) == ["No nut moved"]
  do_steps(tab, 1)
  expect ticked(tab) == ["Nut 5 moved"]
  do_steps(tab, 3)
  expect banner(tab)[0] == "Final circuit 2 · step 1 of 4"
}
