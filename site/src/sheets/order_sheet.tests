import test_tabs { BrowserTab, css }
import ../visitor { open_ring }

with test_tabs

test "the sheet lists each wrench's bolts, and how far apart the crew is" {
  tab = open_ring(14, 3)
  tab.click("Order")
  expect tab.texts(css("tbody td:nth-child(2)")) == ["1", "3", "2", "4", "rests"]
  expect tab.texts(css("tbody td:nth-child(3)")) == ["5", "8", "6", "9", "7"]
  expect tab.texts(css("tbody td:nth-child(4)")) == ["10", "12", "11", "13", "14"]
  expect tab.texts(css("tbody td:nth-child(5)"))
    == ["4 · 5 · 5", "5 · 4 · 5", "4 · 5 · 5", "5 · 4 · 5", "7 · 7"]
  expect tab.texts(css(".order p b")) == ["400 N·m, then 900 N·m"]
}

test "the longest order is all on the one sheet" {
  tab = open_ring(120, 1)
  tab.click("Order")
  expect tab.count(css("tbody b")) == 120
}

const paper_width = 720

fn print_order(tab: BrowserTab) {
  tab.resize(paper_width, 1000)
  tab.click("Order")
  tab.set_printing(true)
}

test "the printed order stays on the sheet" {
  set_time_limit(120s)
  (bolts, wrenches, first_step) = each(
    (120, 8, "1|1|16|31|46|61|76|91|106|15 · 15 · 15 · 15 · 15 · 15 · 15 · 15"),
    (120, 7, "1|1|18|35|52|69|86|103|17 · 17 · 17 · 17 · 17 · 17 · 18"),
    (48, 4, "1|1|13|25|37|12 · 12 · 12 · 12"),
  )
  tab = open_ring(bolts, wrenches)
  print_order(tab)
  expect tab.texts(css("tbody tr:first-child td")).join("|") == first_step
  box = tab.bounding_box(css("table"))
  expect box.x + box.width <= F64(paper_width)
}
