import test_tabs { css, open_tab }
import ../visitor { banner, check, do_steps, go_to_ring, open_ring, open_top, replace_bolt }

with test_tabs

test "the rework queue lists the reopened bolts in turn, and crosses off the steps of the first" {
  tab = open_ring(8, 2)
  do_steps(tab, 3)
  expect tab.count(css(".queue")) == 0
  check(tab, "A", "It failed")
  check(tab, "A", "It passed")
  replace_bolt(tab, 7)
  do_steps(tab, 3)
  expect tab.texts(css(".queue .bolts li")) == ["3", "2", "7 new"]
  expect tab.texts(css(".queue .done"))
    == ["Bolt 3, by hand: Slacken the nut and inspect the thread"]
  expect tab.texts(css(".queue [aria-current]")) == ["Bolt 3 at 400 N·m: Tighten it again"]
}

test "a finished ring sums up what it took" {
  tab = open_tab("/")
  go_to_ring(tab, "Base")
  expect tab.texts(css(".stats dd")) == ["2", "1", "0"]
}

test "a ring with bolts redone after a check counts its circuit, and sums them up" {
  tab = open_top()
  do_steps(tab, 2)
  for answer in ["It failed", "It passed"] { check(tab, "A", answer) }
  do_steps(tab, 11)
  expect banner(tab)[0] == "Final circuit 1 · step 2 of 4"
  expect tab.texts(css("figcaption span")) == ["6 to try", "2 tried"]
  do_steps(tab, 3)
  expect tab.texts(css(".tower li:not(.add)")) == ["Base Not started", "Top Closing checks"]
  expect tab.texts(css(".stats :is(dt, dd)"))
    == ["Final circuits", "1", "Bolts replaced", "0", "Redone after a check", "2"]
}
