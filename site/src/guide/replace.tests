import test_tabs { css }
import ../visitor { banner, click_bolt, do_steps, drawn_as, open_ring, press, replace_bolt }

with test_tabs

test "clicking a bolt replaces it by the designer's steps, and then the pass goes on" {
  tab = open_ring(8, 2)
  do_steps(tab, 5)
  click_bolt(tab, 1)
  expect tab.texts(css(".inserted li")) == [
    "Bolt 1, by hand: Fit a new bolt, nut and washers",
    "Bolt 1 at 450 N·m: Seat the new bolt",
    "Bolt 1 at 900 N·m: Bring it up to the ring",
    "Bolt 8 at 400 N·m: Check the bolt before it",
    "Bolt 2 at 400 N·m: Check the bolt after it",
  ]
  tab.click("Replace it")
  expect drawn_as(tab, "reopened") == [1]
  do_steps(tab, 3)
  expect banner(tab) == ["Replacing bolt 1 · step 4 of 5", "400 N·m", "Check the bolt before it"]
  expect tab.texts(css(".worker b, .worker h3")) == ["Wrench B", "Bolt 8"]
  do_steps(tab, 2)
  expect banner(tab)[0] == "Pass 2 · step 2 of 4"
}

test "a bolt that isn't on the ring can't be replaced" {
  tab = open_ring(8, 2)
  tab.click("Replace a bolt")
  for typed in ["", "0", "9", "-1"] {
    tab.type("Bolt number", "8")
    expect not tab.is_disabled("Replace it")
    tab.type("Bolt number", typed)
    expect tab.is_disabled("Replace it")
  }
}

test "a new bolt that no pass has reached isn't tightened out of turn" {
  tab = open_ring(8, 2)
  replace_bolt(tab, 3)
  do_steps(tab, 1)
  expect banner(tab)[1..]
    == ["No force yet", "Skip “Seat the new bolt”. This bolt is tightened later, in its turn."]
}

test "the steps for a second bolt allow for its neighbor having been replaced by then" {
  tab = open_ring(8, 2)
  do_steps(tab, 4)
  replace_bolt(tab, 3)
  click_bolt(tab, 4)
  neighbor = "Bolt 3 at 400 N·m: Check the bolt before it"
  expect tab.texts(css(".inserted li"))[3] == neighbor
  tab.click("Replace it")
  tab.click("Record")
  expect tab.texts(css("tbody td:nth-child(5)"))[1] == neighbor
  tab.click("Guide")
  do_steps(tab, 8)
  expect tab.texts(css(".queue [aria-current]")) == [neighbor]
}

test "a neighbor that has been checked isn't shown as skipped when it's replaced afterward" {
  tab = open_ring(8, 2)
  do_steps(tab, 4)
  replace_bolt(tab, 4)
  do_steps(tab, 4)
  replace_bolt(tab, 3)
  expect tab.texts(css(".queue .done"))[3] == "Bolt 3 at 400 N·m: Check the bolt before it"
}

test "Undo takes back a step at once, and anything else after a question" {
  tab = visitor.open_new_ring(8, 2)
  expect tab.is_disabled("Undo")
  for letter in ["A", "B"] { visitor.check(tab, letter, "It passed") }
  do_steps(tab, 2)
  visitor.check(tab, "A", "It failed")
  tab.click("Undo")
  expect tab.has_text(css("dialog"), "Wrench A failed its check")
  press(tab, ["Keep it"])
  expect banner(tab)[1] == "Stop work"
  tab.click("Undo")
  press(tab, ["Take it back"])
  expect banner(tab)[0] == "Pass 1 · step 3 of 4" and drawn_as(tab, "reopened") == []
  tab.click("Undo")
  tab.click("Undo")
  expect banner(tab)[0] == "Pass 1 · step 2 of 4"
  expect tab.has_text(css(".toast"), "Bolts 3 and 7 at 400 N·m")
}
