import test_tabs { css, open_tab }

import ./example
import ./rules/record { Check, Event }
import ./visitor { banner, check, do_steps, drawn_as, go_to_ring }

with test_tabs

test "a first visit shows the example, partway through its second pass" {
  tab = open_tab("/")
  expect tab.texts(css(".place")) == ["Pass 2 · step 5 of 10"]
  expect tab.texts(css(".banner h2")) == ["900 N·m"]
  expect tab.texts(css(".overview figcaption span")) == ["16 at 400 N·m", "12 at 900 N·m"]
}

test "the example's record begins with a good check of each wrench" {
  log = example.build(Clock.now()).log
  expect log[..4].map(entry => entry.event)
    == List.filled_by(4, wrench => Event.checked(Check { wrench, passed: true }))
}

test "the tower lists the rings from the ground up, and a reload returns to the one being worked" {
  tab = open_tab("/")
  go_to_ring(tab, "Crossarm")
  do_steps(tab, 2)
  tab.reload()
  expect tab.texts(css("h1")) == ["Crossarm"]
  expect tab.texts(css(".tower li:not(.add)")) == [
    "Base Finished",
    "Lower joint Pass 2, step 5 of 10",
    "Upper joint Not started",
    "Crossarm Pass 1, step 3 of 12",
  ]
}

test "a wrench that fails on one ring reopens its bolts on another, but not on a finished one" {
  tab = open_tab("/")
  go_to_ring(tab, "Crossarm")
  do_steps(tab, 2)
  expect tab.texts(css(".wrenches span")) == ["6 bolts wait on its next check, 2 on this ring"]
  tab.click("Check wrench A")
  expect tab.texts(css(".stakes li"))
    == ["Lower joint: bolts 1, 4, 5, and 9", "Crossarm: bolts 1 and 7"]
  tab.click("It failed")
  expect tab.texts(css(".tower small"))
    == ["Finished", "4 bolts to rework", "Not started", "2 bolts to rework"]
  go_to_ring(tab, "Lower joint")
  expect drawn_as(tab, "reopened") == [1, 4, 5, 9]
  go_to_ring(tab, "Upper joint")
  expect banner(tab)[1] == "Stop work"
}

test "two tabs share one record" {
  first = visitor.open_ring(8, 2)
  second = open_tab("/")
  do_steps(first, 1)
  do_steps(second, 1)
  check(first, "A", "It failed")
  expect drawn_as(second, "reopened") == [1, 3] and banner(second)[1] == "Stop work"
}

test "a failed check isn't taken back if another tab goes on from it while the question is open" {
  first = visitor.open_ring(8, 2)
  do_steps(first, 1)
  check(first, "A", "It failed")
  first.click("Undo")
  second = open_tab("/")
  check(second, "A", "It passed")
  do_steps(second, 1)
  first.click("Take it back")
  expect first.has_text(css(".toast"), "the pylon has just changed in another tab")
  for tab in [first, second] {
    expect banner(tab)[0] == "Redoing bolt 1 · step 2 of 2" and drawn_as(tab, "reopened") == [1]
  }
}

test "every screen fits a phone, even with the largest ring and crew" {
  set_time_limit(120s)
  tab = visitor.open_ring(120, 8)
  tab.resize(360, 740)
  do_steps(tab, 1)
  for name in ["Order", "Record", "Guide"] {
    tab.click(name)
    expect not tab.overflows_horizontally(css("html"))
  }

  tab.click("Design")
  expect not tab.overflows_horizontally(css("dialog"))
}

test "nothing that's pressed or typed breaks the page" {
  set_time_limit(120s)
  open_tab("/").run_random_steps(80)
}
