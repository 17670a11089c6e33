import csv
import test_tabs { css }
import ../visitor { check, do_steps, open_ring, press, replace_bolt }

with test_tabs

test "the record has what was done, and above it the rework that's still to do" {
  tab = open_ring(4, 2)
  do_steps(tab, 1)
  check(tab, "B", "It passed")
  do_steps(tab, 1)
  tab.click("Check wrench B")
  tab.type("Note (optional)", "Read 12% low")
  tab.click("It failed")
  tab.click("Record")
  expect tab.texts(css("tbody td:nth-child(5)")) == [
    "Bolt 4 at 400 N·m: Tighten it again",
    "Bolt 4, by hand: Slacken the nut and inspect the thread",
    "Wrench B failed its check",
    "Bolts 2 and 4 at 400 N·m",
    "Wrench B passed its check",
    "Bolts 1 and 3 at 400 N·m",
    "Wrench B passed its check",
    "Wrench A passed its check",
  ]
  expect tab.texts(css("tbody td:nth-child(6)")) == [
    "To do",
    "To do",
    "Reopened bolt 4. Note: Read 12% low",
    "Done",
    "Good",
    "Done",
    "Good",
    "Good",
  ]
  expect tab.texts(css("tbody td:nth-child(4)")) == ["B", "B", "B", "A, B", "B", "A, B", "B", "A"]
}

test "the spreadsheet has a line for each bolt, and says which nut moved" {
  tab = open_ring(4, 2)
  do_steps(tab, 4)
  tab.click("Nut 3 moved")
  do_steps(tab, 1)
  tab.click("Record")
  tab.click("Download CSV")
  file = tab.downloads()[0]
  lines = csv.rows(file.body.utf8_lossy(), ',')
  expect file.name == "Test pylon - Base.csv" and lines.size == 13
  expect lines[3][2..6] == ["Pass 1", "A", "1", "400"]
  expect lines[11][2..]
    == ["Final circuit 1", "A", "1", "900", "Bolts 1 and 3 at 900 N·m", "No nut moved"]
  expect lines[12][3..5] == ["B", "3"] and lines[12][7] == "Moved: bolt 3"
}

test "the spreadsheet has the ring's unit, a replacement, and its rework both done and to do" {
  tab = visitor.open_top()
  tab.click("Design")
  tab.type(css(".counts select"), "Torque, in lb·ft")
  tab.click("Save")
  do_steps(tab, 1)
  replace_bolt(tab, 1)
  expect tab.texts(css(".worker :is(b, p)")) == ["Wrench A", "Stay where you are"]
  do_steps(tab, 1)
  press(tab, ["Record", "Download CSV"])
  lines = csv.rows(tab.downloads()[0].body.utf8_lossy(), ',')
  expect lines[0][5] == "Force (lb·ft)"

  // This leaves out the time and the words.
  expect lines[5..].map(line => "{line[0]}|{line[2..6].join("|")}|{line[7]}") == [
    "4|Replacement||1||Rework inserted",
    "5|Rework|A|1||Done",
    "6|Rework|A|1|200|To do",
    "7|Rework|A|1|400|To do",
    "8|Rework|B|8||To do",
    "9|Rework|A|2||To do",
  ]
  expect lines[5..].map(line => line[1] != "") == [true, true, false, false, false, false]
}

test "a new ring's record says that it's empty" {
  tab = visitor.open_new_ring(4, 2)
  tab.click("Record")
  expect tab.is_visible("Nothing has been done to this ring yet.")
}

test "a failed check keeps its list of bolts, and rework that's done is no longer to do" {
  tab = open_ring(4, 2)
  do_steps(tab, 1)
  check(tab, "A", "It failed")
  check(tab, "A", "It passed")
  do_steps(tab, 1)
  tab.click("Record")
  expect tab.texts(css("tbody td:nth-child(6)"))
    == ["To do", "Done", "Good", "Reopened bolt 1", "Done", "Good", "Good"]
}

test "rework that's still to do isn't listed for a wrench that's stood down" {
  tab = open_ring(4, 2)
  do_steps(tab, 1)
  for (letter, answer, listed) in [("A", "It failed", "B"), ("B", "It passed", "")] {
    check(tab, letter, answer)
    visitor.stand_down(tab, letter)
    tab.click("Record")
    expect tab.texts(css("tbody tr:first-child td"))[3..]
      == [listed, "Bolt 1 at 400 N·m: Tighten it again", "To do"]
    tab.click("Guide")
  }
}
