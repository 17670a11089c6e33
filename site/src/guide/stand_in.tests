import csv
import json
import test_tabs { BrowserTab, css, open_tab, wait }
import ../rules/crew
import ../rules/design { Design }
import ../rules/pylon as pylons { Pylon }
import ../visitor {
  banner, check, close, do_steps, drawn_as, go_to_ring, lose, open_top, press, shown, stand_down,
  work,
}

with test_tabs

fn with_b_stood_down() -> BrowserTab {
  tab = open_top()
  stand_down(tab, "B")
  tab
}

fn with_c() -> BrowserTab {
  tab = with_b_stood_down()
  press(tab, ["Use C instead"])
  tab
}

const both: List<Text> = ["Use C instead", "Use D instead"]

fn offers(tab: BrowserTab) -> List<Text> { tab.texts(css(".offers button")) }

// Each line of the list, as in "C: Standing in for B: No bolts wait on a check".
fn list(tab: BrowserTab) -> List<Text> {
  List.filled_by(
    tab.count(css(".wrenches li")),
    i => tab.texts(css(".wrenches li:nth-child({i + 1}) :is(b, strong, span)")).join(": "),
  )
}

test "an idle wrench gets a stood-down wrench's steps, and the order and the record name it" {
  tab = with_b_stood_down()
  expect offers(tab) == both and shown(tab) == "Pass 1 · step 1 of 8: A 1"
  press(tab, ["Use C instead"])
  expect offers(tab).is_empty()
    and list(tab) == [
      "A: No bolts wait on a check",
      "B: Stood down, until it passes a check",
      "C: Standing in for B: No bolts wait on a check",
    ]
  expect tab.texts(css(".plan .arc")) == ["A", "C"] and tab.texts(css(".partner")) == ["C", "A"]
  for i, turns in ["A 1, C 5", "A 3, C 7", "A 2, C 6", "A 4, C 8"] {
    work(tab, ["Pass 1 · step {i + 1} of 4: {turns}"])
  }

  // With arcs, A's letter is in the middle of its half, and not by its bolt.
  expect tab.attribute(css(".plan .arc[data-wrench='0'] text"), "y")?.to_float()?.round() == -97.0
  tab.click("Order")
  expect tab.texts(css("th")) == ["Step", "Wrench A", "Wrench C", "Bolts apart"]
  expect tab.texts(css("tbody [data-wrench='2']")) == ["5", "7", "6", "8"]
  expect tab.texts(css(".plan .arc")) == ["A", "C"]
  expect tab.texts(css(".plan .wrench[data-wrench='2']")) == ["5"]
  press(tab, ["Record", "Download CSV"])
  (what, outcome) = ("Wrench C stands in for B", "Gets B's steps on this ring")
  expect tab.texts(css("tbody td:nth-child(4)"))
    == ["A, C", "A, C", "A, C", "A, C", "C", "B", "B", "A"]
  expect tab.texts(css("tbody tr:nth-child(5) td"))[2..] == ["Stand-in", "C", what, outcome]
  lines = csv.rows(tab.downloads()[0].body.utf8_lossy(), ',')
  expect lines[4][2..] == ["Stand-in", "C", "", "", what, outcome]
  expect lines[5..].map(line => "{line[3]} {line[4]}").join(", ")
    == "A 1, C 5, A 3, C 7, A 2, C 6, A 4, C 8"
}

test "a stand-in is for one ring alone, which it starts" {
  tab = with_b_stood_down()
  go_to_ring(tab, "Base")
  expect offers(tab).is_empty()
  go_to_ring(tab, "Top")
  press(tab, ["Use C instead"])
  expect tab.texts(css(".tower small")) == ["Not started", "Pass 1, step 1 of 4"]
  go_to_ring(tab, "Base")
  expect shown(tab) == "Pass 1 · step 1 of 4: A 1, C 5, D 9"
  expect list(tab)[2] == "C: No bolts wait on a check"
  tab.click("Record")
  expect tab.texts(css("tbody td:nth-child(3)"))
    == ["Stand-down", "Wrench check", "Wrench check", "Wrench check", "Wrench check"]
}

test "Undo takes a stand-in back" {
  tab = with_c()
  press(tab, ["Undo", "Take it back"])
  expect shown(tab) == "Pass 1 · step 1 of 8: A 1" and offers(tab) == both
  expect tab.texts(css(".tower small")) == ["Not started", "Not started"]
}

test "a stand-in rests through a pass that began without it" {
  tab = with_b_stood_down()
  do_steps(tab, 1)
  press(tab, ["Use D instead"])
  for i, bolt in [5, 3, 7, 2, 6, 4, 8] {
    expect tab.texts(css(".resting")) == ["Resting for this step: wrench D."]
    work(tab, ["Pass 1 · step {i + 2} of 8: A {bolt}"])
  }

  expect shown(tab) == "Pass 2 · step 1 of 4: A 1, D 5"
}

test "a stand-in gets its place's rework" {
  tab = open_top()
  work(tab, ["Pass 1 · step 1 of 4: A 1, B 5"])
  lose(tab, "B")
  press(tab, ["Use C instead"])
  for i, setting in ["By hand", "400 N·m"] {
    expect banner(tab)[1] == setting
    work(tab, ["Redoing bolt 5 · step {i + 1} of 2: C 5"])
  }

  expect shown(tab) == "Pass 1 · step 2 of 4: A 3, C 7"
}

test "stand-ins work in the order of their places, and not of their letters" {
  tab = with_b_stood_down()
  stand_down(tab, "A")
  expect banner(tab)[1] == "No wrench at work" and tab.count(css("#done, .worker")) == 0
  expect banner(tab)[2].ends_with("or you choose a stand-in from the list.")
  tab.click(css("[aria-label='Stand-ins for A'] button", text: "Use D instead"))
  expect shown(tab) == "Pass 1 · step 1 of 8: D 1" and offers(tab) == ["Use C instead"]
  wait(1s)
  press(tab, ["Use C instead"])
  expect shown(tab) == "Pass 1 · step 1 of 4: D 1, C 5"
  expect tab.texts(css(".wrenches b")) == ["A", "D", "B", "C"]
  tab.click("Order")
  expect tab.texts(css("th")) == ["Step", "Wrench D", "Wrench C", "Bolts apart"]
  expect tab.texts(css("tbody td:nth-child(2)")) == ["1", "3", "2", "4"]
}

test "a stand-in ends when the wrench comes back or it's stood down, and doesn't resume" {
  tab = with_c()
  check(tab, "B", "It passed")
  expect shown(tab) == "Pass 1 · step 1 of 4: A 1, B 5"
  expect tab.texts(css(".wrenches b")) == ["A", "B"]
  stand_down(tab, "B")
  expect shown(tab) == "Pass 1 · step 1 of 8: A 1"
  press(tab, ["Use C instead"])
  go_to_ring(tab, "Base")
  stand_down(tab, "C")
  go_to_ring(tab, "Top")
  expect shown(tab) == "Pass 1 · step 1 of 8: A 1" and offers(tab) == ["Use D instead"]
  go_to_ring(tab, "Base")
  check(tab, "C", "It passed")
  go_to_ring(tab, "Top")
  expect shown(tab) == "Pass 1 · step 1 of 8: A 1" and offers(tab) == both
}

test "a stand-in has its opening and closing checks" {
  tab = open_top(checked: 2)
  stand_down(tab, "B")
  press(tab, ["Use C instead"])
  expect banner(tab)[..2] == ["Wrench C", "Opening checks"]
  expect list(tab)[2] == "C: Standing in for B: Needs its opening check"
  press(tab, ["Check C", "It passed"])
  do_steps(tab, 12)
  close(tab, ["A", "C"])
}

test "a stand-in that fails reopens its bolts on both rings, and another can take its place" {
  tab = with_c()
  do_steps(tab, 2)
  go_to_ring(tab, "Base")
  do_steps(tab, 1)
  tab.click("Check wrench C")
  expect tab.texts(css(".stakes li")) == ["Base: bolt 5", "Top: bolts 5 and 7"]
  press(tab, ["It failed"])
  go_to_ring(tab, "Top")
  expect banner(tab)[..2] == ["Wrench C failed its check", "Stop work"]
  expect drawn_as(tab, "reopened") == [5, 7]
  press(tab, ["Go on without C", "Stand it down", "Use D instead"])
  expect shown(tab) == "Redoing bolt 5 · step 1 of 2: D 5"
  tab.click("Record")
  expect tab.texts(css("tbody td:nth-child(6)"))[4..7]
    == ["Gets B's steps on this ring", "No steps until it passes a check", "Reopened bolts 5 and 7"]
}

test "a stand-in that fails before it has touched a bolt leaves its ring waiting" {
  tab = with_c()
  check(tab, "C", "It failed")
  expect banner(tab)[..2] == ["Wrench C failed its check", "Stop work"]
  expect tab.texts(css(".tower li:not(.add)")) == ["Base Not started", "Top Waiting for a wrench"]
}

test "a wrench that's out isn't offered as a stand-in, and another tab sees what's chosen" {
  first = with_b_stood_down()
  second = open_tab("/")
  check(second, "C", "It failed")
  expect offers(first) == ["Use D instead"]
  go_to_ring(second, "Top")
  press(first, ["Use D instead"])
  expect offers(second).is_empty() and shown(second) == "Pass 1 · step 1 of 4: A 1, D 5"
}

// C has tightened bolt 5, and B has come back.
fn after_c() -> BrowserTab {
  tab = with_c()
  do_steps(tab, 1)
  check(tab, "B", "It passed")
  tab
}

test "a stand-in that has left stays in the list until it's checked, and the ring waits for that" {
  tab = after_c()
  expect list(tab)[2] == "C: No longer standing in: 1 bolt waits on its next check"
  work(tab, ["Pass 1 · step 2 of 4: A 3, B 7"])
  do_steps(tab, 10)
  close(tab, ["A", "B", "C"])
  expect tab.texts(css(".wrenches b")) == ["A", "B"]
}

test "a stand-in that fails after it has left has its bolts redone, and can be gone on without" {
  tab = after_c()
  check(tab, "C", "It failed")
  expect list(tab)[2] == "C: No longer standing in: Failed, and out of use"
  work(tab, ["Redoing bolt 5 · step 1 of 2: B 5", "Redoing bolt 5 · step 2 of 2: B 5"])
  do_steps(tab, 11)
  press(tab, ["Check A", "It passed", "Check B", "It passed"])
  expect banner(tab)[1] == "Closing checks" and tab.is_visible("Check C")
  press(tab, ["Go on without C", "Stand it down"])
  expect banner(tab)[1] == "Ring finished"
}

test "with nobody to stand in, a ring with no wrench at work says so" {
  tab = with_b_stood_down()
  go_to_ring(tab, "Base")
  for letter in ["A", "C", "D"] { stand_down(tab, letter) }
  go_to_ring(tab, "Top")
  expect offers(tab).is_empty() and banner(tab)[2].starts_with("No idle wrench can stand in.")
}

test "seven offers of a stand-in fit a phone, and a stand-in can finish the largest ring" {
  set_time_limit(120s)
  var pylon = Pylon("Test pylon")
  like = Design { ..design.sample(), bolts: 120, forces: [400, 900] }
  for wrenches in [1, 8] { _ = pylon.add_ring("Ring", Design { ..like, wrenches }) }
  crew.pass_checks(edit pylon, 8)
  tab = visitor.open_saved(json.encode(pylon))
  tab.resize(360, 740)
  stand_down(tab, "A")
  expect offers(tab).size == 7 and not tab.overflows_horizontally(css("html"))
  press(tab, ["Use H instead"])
  pylon = pylons.read(visitor.pylon_file(tab)) else panic("the page wrote it")
  crew.work_on(edit pylon, 1, 359)
  visitor.open_file(tab, json.encode(pylon))
  work(tab, ["Final circuit 1 · step 120 of 120: H 114"])
  close(tab, ["H"])
  press(tab, ["Record", "Download CSV"])

  // It has a heading, 2 checks, the stand-down, the stand-in and three visits to each bolt.
  expect csv.rows(tab.downloads()[1].body.utf8_lossy(), ',').size == 1 + 2 + 2 + 360
}
