// What becomes of a question that's open when another tab replaces the pylon.
import json
import test_tabs { BrowserTab, css, open_tab, wait }
import ./visitor { banner, do_steps, drawn_as, open_file, open_tower, press, pylon_file, tower }

with test_tabs

fn answer_if_asked(tab: BrowserTab, button: Str) {
  if tab.is_visible(css("dialog button", text: button)) { press(tab, [button]) }
}

fn says_replaced(tab: BrowserTab) -> Bool { tab.screen().contains("pylon was replaced") }

test "an answer that was left open doesn't go to the pylon that another tab has opened" {
  first = open_tower(top_steps: 1)
  answer = match each(0..3) {
    0 => {
      press(first, ["Design", "Remove ring"])
      "Remove"
    }
    1 => {
      first.click(css(".plan [data-bolt='5']"))
      "Replace it"
    }
    else => {
      first.click("Check wrench A")
      "It passed"
    }
  }

  second = open_tab("/")
  open_file(second, json.encode(tower("Tower 15", 1)))
  do_steps(second, 3)
  before = pylon_file(second)
  answer_if_asked(first, answer)
  expect pylon_file(second) == before and banner(second)[0] == "Pass 2 · step 1 of 4"
  expect says_replaced(first)
}

test "a check that was left open is still recorded after a step in another tab" {
  first = open_tower(top_steps: 1)
  first.click("Check wrench A")
  do_steps(open_tab("/"), 1)
  first.click("It failed")
  expect drawn_as(first, "reopened") == [1, 3] and not says_replaced(first)
}
