import csv
import json
import test_tabs { BrowserTab, css, open_tab, wait }
import ../rules/crew
import ../rules/pylon as pylons
import ../visitor {
  add_ring, banner, check, close, do_steps, drawn_as, go_to_ring, lose, open_ring, open_top, press,
  replace_bolt, shown, stand_down, work,
}

with test_tabs

// B fails after one step, and the others get as far as half of the second.
fn after_losing_b() -> BrowserTab {
  tab = open_ring(12, 4)
  do_steps(tab, 1)
  lose(tab, "B")
  expect banner(tab)[1] == "By hand"
  work(tab, ["Redoing bolt 4 · step 1 of 2: A 4"])
  expect banner(tab)[1] == "400 N·m"
  work(tab, ["Redoing bolt 4 · step 2 of 2: A 4", "Pass 1 · step 2 of 5: A 2, C 8"])
  tab
}

test "a crew finishes a ring without a wrench that has failed" {
  tab = after_losing_b()
  expect tab.texts(css(".wrenches span"))[..2]
    == ["3 bolts wait on its next check", "Stood down, until it passes a check"]
  expect tab.texts(css(".resting")) == ["Resting for this step: wrench D."]
  expect tab.texts(css(".tower small")) == ["Pass 1, step 3 of 5"]
  work(tab, [
    "Pass 1 · step 3 of 5: A 5, C 11",
    "Pass 1 · step 4 of 5: A 3, C 9",
    "Pass 1 · step 5 of 5: A 6, C 12",
  ])
  tab.click("Order")
  expect tab.texts(css("th")) == ["Step", "Wrench A", "Wrench C", "Wrench D", "Bolts apart"]
  expect tab.texts(css("tbody td:nth-child(3)")) == ["5", "7", "6", "8"]
  tab.click("Guide")
  work(tab, ["Pass 2 · step 1 of 4: A 1, C 5, D 9"])
  do_steps(tab, 7)
  close(tab, ["A", "C", "D"])
  tab.click("Check wrench B")
  expect tab.is_disabled("It failed") and tab.count(css(".stakes")) == 0
}

test "a finished ring doesn't say that a wrench that failed has passed a check" {
  tab = after_losing_b()
  do_steps(tab, 11)
  close(tab, ["A", "C", "D"])
  expect banner(tab)[2]
    == "No nut moved in the last circuit, and each wrench that worked in it has passed a check since."
}

test "a wrench answers for the bolts that it took over" {
  tab = after_losing_b()
  lose(tab, "A")
  expect drawn_as(tab, "reopened") == [1, 2, 4]
  for bolt in [1, 4, 2] {
    for step in 1..=2 {
      work(tab, ["Redoing bolt {bolt} · step {step} of 2: C {bolt}"])
    }
  }

  work(tab, ["Pass 1 · step 3 of 5: C 5, D 11"])
  do_steps(tab, 2)
  expect shown(tab) == "Pass 2 · step 1 of 6: C 1, D 7"
}

test "a wrench that comes back gets the steps that were planned for it" {
  tab = after_losing_b()
  check(tab, "B", "It passed")
  work(tab, ["Pass 1 · step 3 of 4: B 5, D 11", "Pass 1 · step 4 of 4: A 3, B 6, C 9, D 12"])
}

test "a wrench that comes back rests through a pass that began without it" {
  tab = after_losing_b()
  do_steps(tab, 4)
  check(tab, "B", "It passed")
  expect tab.texts(css(".resting")) == ["Resting for this step: wrench B."]
  work(tab, ["Pass 2 · step 2 of 4: A 3, C 7, D 11"])
  do_steps(tab, 2)
  expect shown(tab) == "Final circuit 1 · step 1 of 3: A 1, B 4, C 7, D 10"
}

test "a wrench that bolts wait on is checked first, and the record has its note" {
  tab = open_ring(12, 3)
  do_steps(tab, 1)
  tab.click("Stand down wrench C")
  expect tab.texts(css(".stakes li")) == ["Base: bolt 9"] and not tab.is_visible("Stand it down")
  press(tab, ["It passed"])
  tab.type("Note (optional)", "Lent to tower 15")
  press(tab, ["Stand it down", "Record", "Download CSV"])
  (what, outcome) =
    ("Wrench C was stood down", "No steps until it passes a check. Note: Lent to tower 15")
  expect tab.texts(css("tbody tr:first-child td"))[2..] == ["Stand-down", "C", what, outcome]
  lines = csv.rows(tab.downloads()[0].body.utf8_lossy(), ',')
  expect lines[lines.size - 1][2..] == ["Stand-down", "C", "", "", what, outcome]
  tab.click("Guide")
  for i, turn in ["A 3", "B 7", "A 11", "A 2"] {
    work(tab, ["Pass 1 · step {i + 2} of 10: {turn}"])
  }

  do_steps(tab, 5)
  expect shown(tab) == "Pass 2 · step 1 of 6: A 1, B 7"
}

test "the rest of a split step is split again when more wrenches leave" {
  tab = open_ring(16, 8)
  do_steps(tab, 1)
  for wrench in 0..8 { check(tab, words.letter(wrench), "It passed") }
  for wrench in 0..5 { stand_down(tab, words.letter(wrench)) }
  work(tab, ["Pass 1 · step 2 of 5: F 2, G 10"])
  expect shown(tab) == "Pass 1 · step 3 of 5: F 6, G 14"
  for letter in ["F", "G"] {
    check(tab, letter, "It passed")
    stand_down(tab, letter)
  }

  for i, bolt in [6, 14, 4, 12, 8, 16] { work(tab, ["Pass 1 · step {i + 3} of 8: H {bolt}"]) }
}

test "a change of crew doesn't spoil a final circuit" {
  tab = open_ring(12, 4)
  do_steps(tab, 7)
  check(tab, "D", "It passed")
  stand_down(tab, "D")
  for i, turns in ["A 2, C 8", "A 5, B 11", "A 3, C 9", "A 6, B 12"] {
    work(tab, ["Final circuit 1 · step {i + 2} of 5: {turns}"])
  }

  close(tab, ["A", "B", "C"])
}

test "a stand-down takes the place of an opening check, can be undone, and holds on later rings" {
  tab = visitor.open_new_ring(12, 4)
  for letter in ["A", "B", "D"] { check(tab, letter, "It passed") }
  expect tab.texts(css(".wrenches span"))[2] == "Needs its opening check"
  press(tab, ["Go on without C", "Stand it down"])
  expect shown(tab) == "Pass 1 · step 1 of 4: A 1, B 5, D 9"
  press(tab, ["Undo", "Take it back"])
  expect banner(tab)[..2] == ["Wrench C", "Opening checks"]
  press(tab, ["Go on without C", "Stand it down"])
  stand_down(tab, "A")
  add_ring(tab, bolts: 8, wrenches: 2)
  expect shown(tab) == "Pass 1 · step 1 of 8: B 1"
  add_ring(tab, bolts: 8, wrenches: 1)
  expect banner(tab)[..2] == ["Wrench A is stood down", "No wrench at work"]
  expect tab.count(css("#done, .worker")) == 0
  tab.click("Order")
  expect tab.texts(css("th")) == ["Step", "Wrench A"]
}

test "a stand-down that's being asked about needs a check once another tab gives the wrench a bolt" {
  first = open_ring(12, 4)
  second = open_tab("/")
  first.click("Stand down wrench B")
  expect first.is_visible("Stand it down")
  do_steps(second, 1)
  expect first.texts(css(".stakes li")) == ["Base: bolt 4"]
  second.click("Check wrench B")
  press(first, ["It failed", "Stand it down"])
  expect second.is_disabled("It failed") and shown(second) == "Redoing bolt 4 · step 1 of 2: A 4"
}

test "a wrench that failed and was stood down is still named before its pylon is replaced" {
  tab = after_losing_b()
  for letter in ["A", "C", "D"] { check(tab, letter, "It passed") }
  stand_down(tab, "D")
  visitor.choose(tab, "Start a new pylon…")
  expect tab.texts(css(".loose-ends li")) == ["Wrench B failed its check, and is out of use."]
}

test "the drawings show who is really working after a stand-down" {
  tab = after_losing_b()
  expect tab.texts(css(".plan .arc")) == ["A", "C"] and tab.texts(css(".partner")) == ["C", "A"]

  // A is on bolt 5, a third of the way round.
  expect tab.attribute(css(".plan .arc[data-wrench='0'] text"), "y")?.to_float()?.round() == 127.0
  do_steps(tab, 3)
  expect tab.texts(css(".plan .arc")) == ["A", "C", "D"]

  // Bolt 9 is on D's arc in this pass, but its rework is C's.
  replace_bolt(tab, 9)
  expect tab.texts(css(".plan .arc")) == ["C"]
}

test "a finished ring is still drawn as it was worked, after its crew has changed" {
  tab = open_ring(12, 4)
  do_steps(tab, 9)
  close(tab, ["A", "B", "C", "D"])
  expect tab.texts(css(".plan .arc")) == ["A", "B", "C", "D"]
  stand_down(tab, "B")
  expect banner(tab)[1] == "Ring finished"
  expect tab.count(css(".plan .trace polygon")) == 3 and tab.count(css(".plan .arc")) == 0
}

test "one wrench of eight can finish the largest ring" {
  set_time_limit(120s)
  tab = open_ring(120, 8)
  do_steps(tab, 1)
  for wrench in 0..7 { lose(tab, words.letter(wrench)) }
  do_steps(tab, 14)
  expect shown(tab) == "Pass 1 · step 2 of 113: H 8"
  var pylon = pylons.read(visitor.pylon_file(tab)) else panic("the page wrote it")
  crew.work_on(edit pylon, 1, 112 + 120 + 119)
  visitor.open_file(tab, json.encode(pylon))
  work(tab, ["Final circuit 1 · step 120 of 120: H 114"])
  close(tab, ["H"])
  press(tab, ["Record", "Download CSV"])

  // It has a heading, 16 checks, 7 stand-downs, the rework and three visits to each bolt.
  expect csv.rows(tab.downloads()[1].body.utf8_lossy(), ',').size == 1 + 16 + 7 + 14 + 360
}

test "a wrench is checked for its bolts on another ring before it's stood down, and both rings go on" {
  tab = open_top()
  do_steps(tab, 1)
  go_to_ring(tab, "Base")
  elsewhere = "1 bolt waits on its next check, not on this ring"
  expect tab.texts(css(".wrenches span"))[..2] == [elsewhere, elsewhere]
  tab.click("Stand down wrench B")
  expect tab.texts(css("dialog h2, .stakes li")) == ["Did wrench B pass its check?", "Top: bolt 5"]
  press(tab, ["It passed", "Stand it down"])
  expect shown(tab) == "Pass 1 · step 1 of 4: A 1, C 5, D 9"
  go_to_ring(tab, "Top")
  expect shown(tab) == "Pass 1 · step 2 of 7: A 3"
}

test "a ring whose wrenches are all stood down names them" {
  tab = open_top()
  for letter in ["A", "B"] { stand_down(tab, letter) }
  expect banner(tab)[..2] == ["Wrenches A and B are stood down", "No wrench at work"]
}
