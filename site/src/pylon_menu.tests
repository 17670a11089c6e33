import test_tabs { BrowserTab, css, open_tab }
import ./rules/pylon { Pylon }
import ./visitor {
  add_ring, banner, check, choose, do_steps, drawn_as, open_file, open_ring, open_saved, press,
  start_pylon,
}

with test_tabs

test "a new pylon takes the example's place, and can be renamed" {
  tab = open_tab("/")
  tab.click("Start your own pylon")
  expect tab.has_text(css("dialog"), "“Example pylon, La Paz” and its record will be erased.")
  expect tab.is_disabled("Save")
  tab.type("Pylon name", " Tower 14 ")
  tab.click("Save")
  expect tab.is_visible("This pylon has no rings yet")
    and not tab.is_visible("Start your own pylon")
  choose(tab, "Rename…")
  expect tab.value("Pylon name") == "Tower 14"
  tab.type("Pylon name", "Tower 15")
  tab.click("Save")
  tab.reload()
  expect tab.texts(css(".brand-line b")) == ["Tower 15"]
}

fn name_shown(tab: BrowserTab) -> Text { tab.texts(css(".brand-line b")).join("") }

test "the example can't be renamed, and the pylon that's offered instead has none of its checks" {
  tab = open_tab("/")
  choose(tab, "Rename…")
  expect not tab.is_visible("Pylon name")
  expect tab.has_text(css("dialog"), "Its wrench checks are made up")
  expect name_shown(tab) == "Example pylon, La Paz"
  expect tab.has_text(css(".notice"), "Its checks are made up too.")

  tab.click(css("dialog button", text: "Start your own pylon"))
  tab.type("Pylon name", "Tower 14")
  press(tab, ["Save", "Design the first ring"])
  tab.type("Bolts", "8")
  tab.type("Wrenches", "2")
  tab.click("Save")
  expect banner(tab)[..2] == ["Wrenches A and B", "Opening checks"]
  expect name_shown(tab) == "Tower 14" and visitor.pylon_file(tab).contains(`"log":[]`)
}

test "no pylon of one's own can be given the example's name" {
  tab = visitor.open_tower()
  choose(tab, each("Rename…", "Start a new pylon…"))
  tab.type("Pylon name", each("Example pylon, La Paz", " Example pylon, La Paz "))
  expect tab.is_disabled("Save") and tab.has_text(css("dialog"), "That's the example's name.")
  tab.press_in("Pylon name", "enter")
  expect name_shown(tab) == "Tower 14"
  tab.type("Pylon name", "Tower 16")
  tab.click("Save")
  expect name_shown(tab) == "Tower 16"
}

test "a copy of the example that was saved under another name opens as it is" {
  file = visitor.pylon_file(open_tab("/")).replace("Example pylon, La Paz", "Tower 14")
  tab = open_saved(file)
  expect visitor.pylon_file(tab) == file and tab.count(css(".notice")) == 0
  expect banner(tab)[0] == "Pass 2 · step 5 of 10"
}

test "a wrench that failed on one pylon isn't given a bolt on the next" {
  tab = open_ring(8, 2)
  do_steps(tab, 2)
  check(tab, "B", "It failed")
  start_pylon(tab, "Tower 15")
  press(tab, ["Design the first ring", "Save"])
  expect tab.texts(css(".worker h3")) == []
  expect banner(tab)[..2] == ["Wrenches A and B", "Opening checks"]
}

const replacing_items: List<Text> = ["Start a new pylon…", "Open a pylon file…"]

test "each dialog that replaces a pylon says that it will be erased, and offers its file" {
  tab = open_ring(8, 2)
  choose(tab, "Rename…")
  tab.type("Pylon name", "Tower 14")
  tab.click("Save")
  do_steps(tab, 2)
  before = tab.stored(:unsent, "pylon")

  choose(tab, each(replacing_items))
  expect tab.has_text(css("dialog"), "“Tower 14” and its record will be erased.")
  tab.click("Download it first")
  file = tab.downloads()[0]
  expect file.name == "Tower 14.json"
  phone = open_tab("/", browser: "phone")
  open_file(phone, file.text())
  expect phone.texts(css(".brand-line b")) == ["Tower 14"]
  expect banner(phone)[0] == "Pass 1 · step 3 of 4"

  tab.click("Cancel")
  expect tab.count(css("dialog")) == 0 and banner(tab)[0] == "Pass 1 · step 3 of 4"
  expect tab.stored(:unsent, "pylon") == before
}

fn expect_loose_ends(tab: BrowserTab, lines: List<Text>) {
  for item in replacing_items {
    choose(tab, item)
    expect tab.texts(css("dialog li")) == lines
    tab.click("Cancel")
  }
}

test "before a pylon is replaced, the warning names a wrench that's out, and one that bolts wait on" {
  tab = open_ring(8, 2)
  do_steps(tab, 2)
  check(tab, "B", "It failed")
  expect_loose_ends(tab, [
    "2 bolts wait on wrench A's check. Check it before it leaves.",
    "Wrench B failed its check, and is out of use.",
  ])
}

test "before a pylon is replaced, the warning names no wrench once each has passed a check after its last bolt" {
  tab = open_ring(8, 2)
  do_steps(tab, 2)
  if each(false, true) { check(tab, "B", "It failed") }
  for letter in ["A", "B"] { check(tab, letter, "It passed") }
  expect_loose_ends(tab, [])
}

test "before a pylon is replaced, the warning counts a wrench's bolts over all rings, and each of them once" {
  tab = open_ring(4, 2)
  do_steps(tab, 3)
  check(tab, "B", "It passed")
  add_ring(tab)
  do_steps(tab, 1)
  expect_loose_ends(tab, [
    "3 bolts wait on wrench A's check. Check it before it leaves.",
    "1 bolt waits on wrench B's check. Check it before it leaves.",
  ])
}

test "before a pylon is replaced, the warning names a wrench that's out even when no ring uses it any more" {
  tab = open_ring(8, 8)
  check(tab, "H", "It failed")
  press(tab, ["Design", "Remove ring", "Remove"])
  expect_loose_ends(tab, ["Wrench H failed its check, and is out of use."])
}

test "a pylon is carried to another device in a file, with its rework" {
  tab = open_ring(8, 2)
  do_steps(tab, 2)
  check(tab, "B", "It failed")
  choose(tab, "Download this pylon")
  phone = open_tab("/", browser: "phone")
  open_file(phone, tab.downloads()[0].body.utf8_lossy())
  expect drawn_as(phone, "reopened") == [5, 7] and banner(phone)[1] == "Stop work"
}

test "a file that isn't a pylon changes nothing" {
  tab = open_ring(8, 2)
  open_file(tab, "[1, 2]")
  expect tab.has_text(css("dialog"), "Nothing was changed.")
  tab.click("Cancel")
  expect tab.texts(css("h1")) == ["Base"]
}

test "another program's file isn't taken for a pylon just because it has a name" {
  tab = open_ring(8, 2)
  do_steps(tab, 2)
  open_file(tab, `{"name": "Shopping list", "items": ["bread"]}`)
  expect tab.texts(css("h1")) == ["Base"] and banner(tab)[0] == "Pass 1 · step 3 of 4"
  expect tab.has_text(css("dialog"), "Nothing was changed.")
}

test "a save whose log doesn't follow its design is reported as damaged" {
  tab = open_ring(8, 2)
  do_steps(tab, 1)
  choose(tab, "Download this pylon")
  tab.store(:unsent, "pylon", tab.downloads()[0].body.utf8_lossy().replace(`"bolt":4`, `"bolt":5`))
  tab.reload()
  expect tab.is_visible("Download the damaged copy")
}

const damaged = `{"name": "Tower 14", "rings": [`

test "a damaged save is reported, and can be downloaded, even after a press on the example" {
  tab = open_saved(damaged)
  tab.click("Download the damaged copy")
  do_steps(tab, 1)
  tab.click("Download the damaged copy")
  expect tab.downloads().map(file => file.text()) == [damaged, damaged]
}

test "whatever is saved in its place, a damaged save is offered in every tab until it's discarded" {
  set_time_limit(120s)
  tab = open_saved(damaged)
  other = open_tab("/")
  match each(0..6) {
    0 => do_steps(tab, 1)
    1 => tab.click("Undo")
    2 => check(tab, "A", "It failed")
    3 => add_ring(tab)
    4 => open_file(tab, json.encode(Pylon("From the office")))
    else => start_pylon(tab, "Tower 15")
  }

  expect tab.stored(:unsent, "pylon") != damaged
  for it in [tab, other, open_tab("/")] {
    it.click("Download the damaged copy")
    expect it.downloads().last()?.text() == damaged
  }

  press(tab, ["Discard the damaged copy", "Keep it", "Discard the damaged copy", "Discard"])
  expect [tab, other, open_tab("/")].all(it => not it.is_visible("Download the damaged copy"))
}
