import test_tabs { css }
import ../visitor { open_ring }

with test_tabs

test "the sheet lists each wrench's bolts, and how far apart the crew is" {
  tab = open_ring(14, 3)
  tab.click("Order")
  expect tab.texts(css("tbody td:nth-child(2)")) == ["1", "3", "2", "4", "rests"]
  expect tab.texts(css("tbody td:nth-child(3)")) == ["5", "8", "6", "9", "7"]
  expect tab.texts(css("tbody td:nth-child(4)")) == ["10", "12", "11", "13", "14"]
  expect tab.texts(css("tbody td:nth-child(5)"))
    == ["4 · 5 · 5", "5 · 4 · 5", "4 · 5 · 5", "5 · 4 · 5", "7 · 7"]
  expect tab.texts(css(".order p b")) == ["400 N·m, then 900 N·m"]
}

test "the longest order is all on the one sheet" {
  tab = open_ring(120, 1)
  tab.click("Order")
  expect tab.count(css("tbody b")) == 120
}
