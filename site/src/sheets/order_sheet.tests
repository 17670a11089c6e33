import test_tabs { BrowserTab, css }
import ../rules/pattern { Pattern, max_bolts, max_wrenches }
import ../visitor { add_ring, open_ring }

with test_tabs

test "the order sheet lists each wrench's bolts, and how far apart the crew is" {
  tab = open_ring(14, 3)
  tab.click("Order")
  expect tab.texts(css("tbody td:nth-child(2)")) == ["1", "3", "2", "4", "rests"]
  expect tab.texts(css("tbody td:nth-child(3)")) == ["5", "8", "6", "9", "7"]
  expect tab.texts(css("tbody td:nth-child(4)")) == ["10", "12", "11", "13", "14"]
  expect tab.texts(css("tbody td:nth-child(5)"))
    == ["4 · 5 · 5", "5 · 4 · 5", "4 · 5 · 5", "5 · 4 · 5", "7 · 7"]
  expect tab.texts(css(".order p b")) == ["400 N·m, then 900 N·m"]
}

test "the longest order is all on the one sheet" {
  tab = open_ring(120, 1)
  tab.click("Order")
  expect tab.count(css("tbody b")) == 120
}

const paper_width = 720

fn print_order(tab: BrowserTab) {
  tab.resize(paper_width, 1000)
  tab.click("Order")
  tab.set_printing(true)
}

test "the printed order stays on the sheet" {
  set_time_limit(120s)
  (bolts, wrenches, first_step) = each(
    (120, 8, "1|1|16|31|46|61|76|91|106|15 · 15 · 15 · 15 · 15 · 15 · 15 · 15"),
    (120, 7, "1|1|18|35|52|69|86|103|17 · 17 · 17 · 17 · 17 · 17 · 18"),
    (48, 4, "1|1|13|25|37|12 · 12 · 12 · 12"),
  )
  tab = open_ring(bolts, wrenches)
  print_order(tab)
  expect tab.texts(css("tbody tr:first-child td")).join("|") == first_step
  box = tab.bounding_box(css("table"))
  expect box.x + box.width <= F64(paper_width)
}

fn expect_on_the_sheet(tab: BrowserTab, parts: Str) {
  expect not tab.overflows_horizontally(css("html"))
  for box in tab.bounding_boxes(css(parts)) {
    expect 0.0 <= box.x and box.x + box.width <= F64(paper_width)
  }
}

// A table is widest with the largest numbers, or with a last step in which all but one wrench
// rests.
test "every crew's widest orders are printed whole, with nothing cut off or shrunk" {
  set_time_limit(120s)
  wrenches = each(1..=max_wrenches)
  bolts = each(max_bolts, max_bolts - (max_bolts - 1) % wrenches)
  tab = open_ring(bolts, wrenches)
  print_order(tab)
  expect_on_the_sheet(tab, ".order, .order :is(svg, p, th, td)")
  expect not tab.overflows_horizontally(css(".order, .order :is(div, th, td)"))
  expect tab.bounding_boxes(css("tbody b")).all(box => box.height >= 14.0)

  var cells = List<Text>()
  for i, turns in Pattern(bolts, wrenches).steps {
    cells.push("{i + 1}")
    for wrench in 0..wrenches {
      cells.push(
        turns.first_where(it => it.wrench == wrench).map(it => "{it.bolt + 1}") else "rests"
      )
    }

    stops = turns.map(turn => Int(turn.bolt)) + [turns[0].bolt + bolts]
    gaps = List.filled_by(turns.size, at => "{stops[at + 1] - stops[at]}")
    if wrenches > 1 {
      cells.push(if turns.size == 1 { "alone" } else { gaps.join(" · ") })
    }
  }

  expect tab.texts(css("tbody td")) == cells
}

test "a tall pylon's rings stay on the printed sheet too" {
  set_time_limit(120s)
  tab = open_ring(8, 2)
  for _ in 0..8 { add_ring(tab) }
  print_order(tab)
  expect_on_the_sheet(tab, ".tower li")
}

test "the printed order leaves off the button that adds a ring" {
  set_time_limit(120s)
  tab = open_ring(8, 2)
  print_order(tab)
  expect not tab.is_visible("Add a ring")
  tab.set_printing(false)
  expect tab.is_visible("Add a ring")
}

test "the order sheet is for the wrenches at work, and says so if the pass under way has another order" {
  tab = open_ring(6, 2)
  visitor.do_steps(tab, 2)
  visitor.check(tab, "A", "It passed")
  visitor.stand_down(tab, "A")
  tab.click("Order")
  expect tab.texts(css("th")) == ["Step", "Wrench B"]
  expect tab.texts(css("tbody b")) == ["1", "4", "2", "5", "3", "6"]
  expect tab.texts(css(".order .alert"))
    == ["The crew changed after Pass 1 began, so finish that from the guide."]
  tab.click("Guide")
  visitor.do_steps(tab, 3)
  tab.click("Order")
  expect tab.count(css(".order .alert")) == 0
}
