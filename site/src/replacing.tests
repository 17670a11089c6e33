// What becomes of a question that's open when another tab replaces the pylon.
import json
import test_tabs { BrowserTab, css, open_tab, wait }
import ./example
import ./rules/crew
import ./rules/record { Check }
import ./visitor {
  add_ring, banner, click_bolt, do_steps, drawn_as, open_file, open_tower, press, pylon_file, tower,
}

with test_tabs

fn says_replaced(tab: BrowserTab) -> Bool {
  tab.count(css(".toast"), showing: "pylon was replaced") == 1
}

// Every question and form that the page has.
table Question | buttons: Str                     | field: Str    | answer: Str {
  remove_ring  | "Design, Remove ring"            | ""            | "Remove"
  design       | "Design"                         | "Name"        | "Save"
  new_ring     | "Add a ring"                     | "Name"        | "Save"
  replace      | "Replace a bolt"                 | "Bolt number" | "Replace it"
  clicked_bolt | ""                               | ""            | "Replace it"
  good_check   | "Check wrench A"                 | ""            | "It passed"
  failed_check | "Check wrench A"                 | ""            | "It failed"
  check_first  | "Stand down wrench B"            | ""            | "It passed"
  stand_down   | "Stand down wrench C"            | ""            | "Stand it down"
  undo         | "Undo"                           | ""            | "Take it back"
  rename       | "Pylon menu, Rename…"            | "Pylon name"  | "Save"
  start_new    | "Pylon menu, Start a new pylon…" | "Pylon name"  | "Save"
  open_file    | "Pylon menu, Open a pylon file…" | ""            | "Choose a file"
  discard      | "Discard the damaged copy"       | ""            | "Discard"
}

fn Question.is_yes_or_no(self) -> Bool { self is :remove_ring | :undo | :discard }

// Base has had a step, and then C has passed a check.
fn started_tower() -> Text {
  var pylon = tower("Tower 14")
  crew.work_on(edit pylon, 1, 1)
  crew.log(edit pylon, none, :checked(Check { wrench: 2, passed: true }))
  json.encode(pylon)
}

fn open_with_damaged_copy(file: Str, browser: Str = "tab") -> BrowserTab {
  tab = open_tab("/", browser: browser)
  tab.store(:unsent, "pylon", file)
  tab.store(:unsent, "pylon.unread", "damaged")
  tab.reload()
  tab
}

fn Question.ask(self, tab: BrowserTab) {
  if self == :clicked_bolt {
    click_bolt(tab, 5)
  } else {
    press(tab, @buttons.split_text(", ").list())
  }

  if @field != "" { tab.type(@field, "5") }
}

// Returns whether that changed anything that's saved.
fn Question.answer_if_asked(self, tab: BrowserTab) -> Bool {
  keys = ["pylon", "pylon.unread"]
  before = keys.map(key => tab.stored(:unsent, key))
  if self != :open_file {
    if tab.is_visible(css("dialog button", text: @answer)) { press(tab, [@answer]) }
  } else if tab.count(css("dialog")) > 0 {
    tab.add_file("other.json", "application/json", json.encode(tower("Tower 16")).bytes)
    tab.type(css("input[type=file]"), "other.json")
    wait(1s)
  }

  keys.map(key => tab.stored(:unsent, key)) != before
}

// How another tab replaces the pylon, how long it is until the answer, and the lowest ring then.
table Replacement | pause: Duration | lowest_ring: Str {
  own_file        | 1m              | "Base Pass 1, step 2 of 3"
  alike_file      | 1m              | "Base Pass 1, step 2 of 3"
  worked_on_file  | 0s              | "Base Pass 2, step 2 of 3"
  unlike_file     | 0s              | "Footing Finished"
  new_pylon       | 1m              | "Add a ring"
}

fn Replacement.make(self, tab: BrowserTab, own_file: Str) {
  match self {
    :own_file => open_file(tab, own_file)
    :alike_file => open_file(tab, own_file.replace("Tower 14", "Tower 15"))
    :worked_on_file => {
      Replacement.alike_file.make(tab, own_file)
      do_steps(tab, 3)
    }
    :unlike_file =>
      open_file(tab, json.encode(example.build(Clock.now())).replace("Base", "Footing"))
    :new_pylon => visitor.start_pylon(tab, "Tower 14")
  }
}

test "once another tab has replaced the pylon, no open question changes anything, and the page says why" {
  set_time_limit(120s)
  (question, replacement) = (each(Question.all), each(Replacement.all))
  file = started_tower()
  first = open_with_damaged_copy(file)
  question.ask(first)
  second = open_tab("/")
  replacement.make(second, file)
  wait(replacement.pause)
  (next_file, rings) = (pylon_file(second), second.texts(css(".tower li")))
  expect first.count(css("dialog")) == Int(question.is_yes_or_no())
  expect not question.answer_if_asked(first) and says_replaced(first)
  expect pylon_file(second) == next_file and second.texts(css(".tower li")) == rings
  expect rings[0] == replacement.lowest_ring
}

test "an open question changes nothing in a tab that hasn't yet heard that the pylon was replaced" {
  set_time_limit(120s)
  question = each(Question.all)
  file = started_tower()
  (tab, elsewhere) = (open_with_damaged_copy(file), open_with_damaged_copy(file, browser: "phone"))
  question.ask(tab)
  Replacement.own_file.make(elsewhere, file)
  tab.store(:unsent, "pylon", elsewhere.stored(:unsent, "pylon"), is_heard: false)
  expect not question.answer_if_asked(tab) and says_replaced(tab)
}

test "a question that's asked after the pylon was replaced is answered, despite work in another tab" {
  set_time_limit(120s)
  question = each(Question.all)
  file = started_tower()
  (first, second) = (open_with_damaged_copy(file), open_tab("/"))
  Replacement.own_file.make(second, file)
  question.ask(first)
  press(second, ["Pylon menu", "Rename…"])
  second.type("Pylon name", "Tower 17")
  press(second, ["Save"])
  add_ring(second)

  // A step would put C's check out of Undo's reach, and have C owe another before it's stood down.
  if question is not :undo | :stand_down { do_steps(second, 1) }
  expect question.answer_if_asked(first) and not says_replaced(first)
}

test "a check that was left open is still recorded after a step in another tab" {
  first = open_tower(top_steps: 1)
  first.click("Check wrench A")
  do_steps(open_tab("/"), 1)
  first.click("It failed")
  expect drawn_as(first, "reopened") == [1, 3] and not says_replaced(first)
}

test "a press in a tab that hasn't yet heard that the pylon was replaced doesn't go to the next" {
  tab = open_tower(top_steps: 8)
  elsewhere = open_tab("/", browser: "phone")
  open_file(elsewhere, pylon_file(tab))
  next = elsewhere.stored(:unsent, "pylon")
  tab.store(:unsent, "pylon", next, is_heard: false)
  press(tab, [each("No nut moved", "Nut 1 moved", "Undo")])
  expect tab.stored(:unsent, "pylon") == next and tab.count(css(".moved :checked")) == 0
  expect says_replaced(tab)
}

test "a tab with no question open follows the next pylon without a word, and works on it" {
  first = open_tower(top_steps: 1)
  open_file(open_tab("/"), json.encode(tower("Tower 15", 2)))
  do_steps(first, 1)
  expect banner(first)[0] == "Pass 1 · step 4 of 4" and first.count(css(".toast")) == 0
}

test "a tab with unsaved work can replace the pylon that it shows, but not a later one" {
  first = open_tower(top_steps: 1)
  first.set_storage_full(true)
  do_steps(first, 1)
  first.set_storage_full(false)
  Question.start_new.ask(first)
  second = open_tab("/")
  is_replaced = each(false, true)
  if is_replaced { open_file(second, json.encode(tower("Tower 15"))) } else { do_steps(second, 2) }
  expect Question.start_new.answer_if_asked(first) != is_replaced
  expect says_replaced(first) == is_replaced
}
