// What page tests have in common.
import json
import test_tabs { BrowserTab, css, open_tab, wait }
import ./rules/crew
import ./rules/design { Design }
import ./rules/pylon { Entry, Pylon }

// A pylon with one ring, "Base", whose passes are at 400 and 900.
fn one_ring(bolts: Int, wrenches: Int) -> Pylon {
  var pylon = Pylon("Test pylon")
  _ = pylon.add_ring("Base", Design { ..design.sample(), bolts, wrenches, forces: [400, 900] })
  pylon
}

// Opens that pylon with nothing in its record.
pub fn open_new_ring(bolts: Int, wrenches: Int) -> BrowserTab {
  open_saved(json.encode(one_ring(bolts, wrenches)))
}

// Opens it once each wrench has passed a check.
pub fn open_ring(bolts: Int, wrenches: Int) -> BrowserTab {
  var pylon = one_ring(bolts, wrenches)
  crew.pass_checks(edit pylon, wrenches)
  open_saved(json.encode(pylon))
}

// Base has 12 bolts and 4 wrenches, and Top has 8 and 2. Their passes are at 400 and 900, and the
// first `checked` wrenches have passed their opening checks.
pub fn tower(name: Str, top_steps: Int = 0, checked: Size = 4) -> Pylon {
  var pylon = Pylon(name)
  _ = pylon.add_ring("Base", Design {
    ..design.sample(),
    bolts: 12,
    wrenches: 4,
    forces: [400, 900],
  })

  top = pylon.add_ring("Top", Design {
    ..design.sample(),
    bolts: 8,
    wrenches: 2,
    forces: [400, 900],
  })

  crew.pass_checks(edit pylon, checked)
  crew.work_on(edit pylon, top, top_steps)
  pylon
}

pub fn open_tower(top_steps: Int = 0) -> BrowserTab {
  open_saved(json.encode(tower("Tower 14", top_steps)))
}

// Opens that tower at Top, before any work.
pub fn open_top(checked: Size = 4) -> BrowserTab {
  tab = open_saved(json.encode(tower("Tower 14", checked: checked)))
  go_to_ring(tab, "Top")
  tab
}

// The file that a device would have written if its clock were this far ahead.
pub fn file_with_clock(pylon: Pylon, ahead: Duration) -> Text {
  var shifted = Pylon(pylon.name)
  for ring in pylon.rings { _ = shifted.add_ring(ring.name, ring.design) }
  for entry in pylon.log { shifted.add(Entry { ..entry, at: entry.at + ahead }) }
  json.encode(shifted)
}

// The page saved this before it refused such rework or asked for opening checks. It's a ring like
// `open_ring(8, 2)` with a failed check's steps swapped, two steps done and no checks.
pub const slack_rework: Str = embed "rules/samples/slack_rework.json"

pub fn open_saved(text: Str) -> BrowserTab {
  tab = open_tab("/")
  tab.store(:unsent, "pylon", text)
  tab.reload()
  tab
}

// It waits after each, so that the next isn't taken for half of a double press.
pub fn press(tab: BrowserTab, buttons: [Str]) {
  for button in buttons {
    tab.click(button)
    wait(1s)
  }
}

pub fn do_steps(tab: BrowserTab, steps: Int) {
  wait(1s)
  for _ in 0..steps { press(tab, [css("#done")]) }
}

// The three lines of the card that says what to do now.
pub fn banner(tab: BrowserTab) -> List<Text> { tab.texts(css(".banner [role=status] > *")) }

pub fn check(tab: BrowserTab, letter: Str, answer: Str) {
  tab.click("Check wrench {letter}")
  press(tab, [answer])
}

pub fn stand_down(tab: BrowserTab, letter: Str) {
  tab.click("Stand down wrench {letter}")
  press(tab, ["Stand it down"])
}

// This opens the dialog that replaces it.
pub fn click_bolt(tab: BrowserTab, number: Int) { tab.click(css(".plan [data-bolt='{number}']")) }

pub fn replace_bolt(tab: BrowserTab, number: Int) {
  click_bolt(tab, number)
  press(tab, ["Replace it"])
}

// It's like the ring that's open, apart from what's given.
pub fn add_ring(tab: BrowserTab, bolts: Int? = none, wrenches: Int? = none) {
  tab.click("Add a ring")
  if bolts is some(count) { tab.type("Bolts", "{count}") }
  if wrenches is some(count) { tab.type("Wrenches", "{count}") }
  press(tab, ["Save"])
}

// The step on the screen, as in "Pass 1 · step 2 of 5: A 2, C 8".
pub fn shown(tab: BrowserTab) -> Text {
  turns =
    tab.texts(css(".worker :is(b, h3)")).join(", ").replace("Wrench ", "").replace(", Bolt", "")
  "{banner(tab)[0]}: {turns}"
}

// Does these steps, if they're the ones that the guide gives.
pub fn work(tab: BrowserTab, steps: [Str]) {
  for step in steps {
    expect shown(tab) == step
    do_steps(tab, 1)
  }
}

pub fn lose(tab: BrowserTab, letter: Str) {
  check(tab, letter, "It failed")
  press(tab, ["Go on without {letter}", "Stand it down"])
}

pub fn close(tab: BrowserTab, letters: [Str]) {
  for letter in letters {
    expect banner(tab)[1] == "Closing checks"
    press(tab, ["Check {letter}", "It passed"])
  }

  expect banner(tab)[1] == "Ring finished"
}

// The numbers of the bolts that the plan draws in this way.
pub fn drawn_as(tab: BrowserTab, nut: Str) -> List<Int> {
  List
    .filled_by(tab.count(css(".plan [data-bolt]")), i => i + 1)
    .filter(bolt => tab.attribute(css(".plan [data-bolt='{bolt}']"), "data-nut") == nut)
}

pub fn go_to_ring(tab: BrowserTab, name: Str) { tab.click(css(".tower button", showing: name)) }

pub fn choose(tab: BrowserTab, item: Str) {
  tab.click("Pylon menu")
  tab.click(item)
}

pub fn start_pylon(tab: BrowserTab, name: Str) {
  choose(tab, "Start a new pylon…")
  tab.type("Pylon name", name)
  tab.click("Save")
}

pub fn open_file(tab: BrowserTab, text: Str) {
  tab.add_file("pylon.json", "application/json", text.bytes)
  choose(tab, "Open a pylon file…")
  tab.type(css("input[type=file]"), "pylon.json")
}

// The text of the file that the pylon's menu downloads.
pub fn pylon_file(tab: BrowserTab) -> Text {
  choose(tab, "Download this pylon")
  tab.downloads().last()?.text() else panic("it has just been downloaded")
}
