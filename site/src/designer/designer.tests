import test_tabs { BrowserTab, css, open_tab, wait }
import ../visitor {
  add_ring, banner, check, click_bolt, do_steps, open_ring, open_saved, press, pylon_file,
}

with test_tabs

fn in_failed_steps(label: Str) -> Text { css("[data-cause=faulty_wrench] [aria-label='{label}']") }

fn in_replacing_steps(label: Str) -> Text {
  css("[data-cause=replaced_bolt] [aria-label='{label}']")
}

test "the guide follows a new design, down to its rework steps" {
  tab = open_ring(8, 2)
  tab.click("Add a ring")
  tab.type("Name", "Top")
  tab.type("Bolts", "10")
  tab.type("Wrenches", "4")
  expect tab.texts(css("dialog figcaption")) == [
    "3 steps in each pass. The wrenches stay 2 or 3 bolts apart, and the last step needs only 2 of them.",
  ]
  tab.type(css(".counts select"), "Bolt tension, in kN")
  tab.click("Add a pass")
  tab.type("Force of pass 3", "1250")
  tab.click("Remove pass 1")
  tab.type(in_failed_steps("Instruction for step 1"), "Ease it off")
  tab.type(in_failed_steps("Action for step 1"), "Tighten the bolt")
  tab.type(in_failed_steps("Percentage for step 1"), "30")
  tab.click("Save")

  expect tab.texts(css("h1, hgroup p")) == ["Top", "10 bolts, 4 wrenches"]
  expect tab.texts(css(".rounds li"))
    == ["Pass 1 900 kN", "Pass 2 1,250 kN", "Final circuit 1 1,250 kN"]
  for letter in ["C", "D"] { check(tab, letter, "It passed") }
  do_steps(tab, 1)
  check(tab, "D", "It failed")
  check(tab, "D", "It passed")
  expect banner(tab) == ["Redoing bolt 8 · step 1 of 2", "270 kN", "Ease it off"]
}

test "a design with a mistake says so, and can't be saved" {
  tab = open_ring(8, 2)
  tab.click("Design")
  tab.type("Force of pass 2", "400")
  expect tab.is_visible("Pass 2 needs more force than pass 1.") and tab.is_disabled("Save")
  tab.press_in("Force of pass 2", "enter")
  tab.type("Force of pass 2", "500")
  tab.click(in_failed_steps("Remove step 2"))
  expect tab.is_visible("The steps for a failed check have to leave it tightened to 100%.")
}

fn add_third_pass(tab: BrowserTab) {
  visitor.go_to_ring(tab, "Top")
  press(tab, ["Design", "Add a pass"])
  tab.type("Force of pass 3", "1400")
}

test "a double press on a pass's × removes that pass alone" {
  tab = visitor.open_tower()
  add_third_pass(tab)
  (pass, left) = each((2, "400 N·m"), (1, "900 N·m"))
  tab.double_click("Remove pass {pass}")
  wait(1s)
  tab.click("Save")
  expect tab.texts(css(".rounds span")) == [left, "1,400 N·m", "1,400 N·m"]
}

test "two presses on a pass's ×, a second apart, remove two passes" {
  tab = visitor.open_tower()
  add_third_pass(tab)
  press(tab, ["Remove pass 2", "Remove pass 2", "Save"])
  expect tab.texts(css(".rounds li")) == ["Pass 1 400 N·m", "Final circuit 1 400 N·m"]
}

// Both taps are at one point of the screen, whatever is there by the second.
fn double_tap(tab: BrowserTab, target: Str) {
  tab.hover(target)
  box = tab.bounding_box(target)
  (x, y) = (box.x + box.width / 2.0, box.y + box.height / 2.0)
  for _ in 0..2 {
    form = tab.bounding_box(css("dialog"))
    tab.finger_down(css("dialog"), x - form.x, y - form.y)
    tab.finger_up()
  }
}

// What's typed in each row of one of the form's lists.
fn rows(tab: BrowserTab, list: Str, field: Str) -> List<Text> {
  List.filled_by(
    tab.count(css("{list} [aria-label^='{field}']")),
    row => tab.value(css("{list} [aria-label='{field} {row + 1}']")),
  )
}

test "a double press on any row's × removes just that row, by mouse, finger or key" {
  set_time_limit(120s)
  (list, field, noun) = each(
    (".passes", "Force of pass", "pass"),
    ("[data-cause=replaced_bolt]", "Instruction for step", "step"),
    ("[data-cause=faulty_wrench]", "Instruction for step", "step"),
  )
  way = each("mouse", "finger", "key")
  tab = visitor.open_tower()
  add_third_pass(tab)
  for row in 0..rows(tab, list, field).size {
    var expected = rows(tab, list, field)
    _ = expected.remove(row)
    button = css("{list} [aria-label='Remove {noun} {row + 1}']")
    match way {
      "mouse" => tab.double_click(button)
      "finger" => double_tap(tab, button)
      else => {
        tab.press_in(button, "enter")
        tab.press("enter")
      }
    }

    expect rows(tab, list, field) == expected
    tab.reload()
    add_third_pass(tab)
  }
}

fn move_step(tab: BrowserTab, cause: Str, step: Int, way: Str) {
  tab.focus(css("[data-cause={cause}] li:nth-child({step}) > button"))
  for key in ["space", way, "space"] { tab.press(key) }
}

fn problem(tab: BrowserTab) -> Text { tab.texts(css("dialog footer [role=status]")).join("") }

test "the design form previews the order, and names its first mistake" {
  tab = visitor.open_top()
  tab.click("Design")
  preview = css("dialog figcaption")
  expect tab.texts(preview) == ["4 steps in each pass. The wrenches stay exactly 4 bolts apart."]
  tab.type("Wrenches", "1")
  expect tab.texts(preview) == ["8 steps in each pass. The wrench crosses the ring in a star."]
  tab.type("Force of pass 1", "0")
  expect problem(tab) == "Pass 1 needs a whole number from 1 to 1,000,000."
  tab.type("Force of pass 1", "400")
  tab.type(in_replacing_steps("Percentage for step 2"), "101")
  expect problem(tab) == "Step 2 for a replaced bolt needs a share from 1% to 100%."
  tab.type(in_replacing_steps("Instruction for step 1"), "")
  expect problem(tab) == "Say what to do in step 1 for a replaced bolt."
}

test "rework can't have a step by hand after the bolt's last tightening" {
  tab = open_ring(8, 2)
  tab.click("Design")
  move_step(tab, "faulty_wrench", 2, "up")
  expect tab.is_disabled("Save")
  expect problem(tab)
    == "Step 2 for a failed check is by hand after the last tightening, and could leave the nut slack. Move it earlier, or put a finishing task, such as a paint mark, into that tightening's words."
  move_step(tab, "faulty_wrench", 2, "up")
  expect tab.is_enabled("Save")

  tab.click(css("[data-cause=replaced_bolt] button", text: "Add a step"))
  tab.type("Instruction for step 3", "Paint the mark")
  for step in [3, 4, 5] { move_step(tab, "replaced_bolt", step, "down") }
  for step in [6, 5, 4] {
    expect tab.is_disabled("Save")
    expect problem(tab).starts_with("Step {step} for a replaced bolt is by hand")
    move_step(tab, "replaced_bolt", step, "up")
  }

  tab.click("Save")
  click_bolt(tab, 2)
  expect tab.texts(css(".inserted li"))[2] == "Bolt 2, by hand: Paint the mark"
}

test "a new rework step comes just before the bolt's last tightening, where it can be saved" {
  tab = open_ring(8, 2)
  tab.click("Add a ring")
  tab.click(css("[data-cause=replaced_bolt] button", text: "Add a step"))
  expect tab.value("Instruction for step 3") == ""
  tab.type("Instruction for step 3", "Grease the thread")
  tab.click("Save")
  do_steps(tab, 4)
  click_bolt(tab, 2)
  expect tab.texts(css(".inserted li"))[1..4] == [
    "Bolt 2 at 200 N·m: Seat the new bolt",
    "Bolt 2, by hand: Grease the thread",
    "Bolt 2 at 400 N·m: Bring it up to the ring",
  ]
}

test "a ring that's copied from one whose rework ends by hand can't be saved until it's mended" {
  tab = open_saved(visitor.slack_rework)
  tab.click("Add a ring")
  expect tab.is_disabled("Save") and problem(tab).starts_with("Step 2 for a failed check")
  tab.click(in_failed_steps("Remove step 2"))
  tab.click("Save")
  expect tab.texts(css("h1")) == ["Ring 2"]
}

test "rework steps can be put in another order" {
  tab = open_ring(8, 2)
  tab.click("Design")
  move_step(tab, "replaced_bolt", 5, "up")
  tab.click("Save")
  click_bolt(tab, 2)
  expect tab.texts(css(".inserted li"))[3].starts_with("Bolt 3: Skip “Check the bolt after it”")
}

test "a half-filled form isn't lost to a stray Escape, and isn't saved by Cancel" {
  tab = open_ring(8, 2)
  tab.click("Design")
  tab.type("Bolts", "16")
  tab.press("escape")
  tab.click("Keep editing")
  expect tab.value("Bolts") == "16"
  tab.click("Cancel")
  tab.click("Discard")
  expect tab.count(css("dialog")) == 0 and tab.is_visible("8 bolts, 2 wrenches")
}

test "a half-filled form isn't lost to a reload without a question" {
  tab = open_ring(8, 2)
  tab.click("Design")
  tab.type("Bolts", "16")
  tab.reload()
  expect tab.browser_messages() == ["Leave site?"]
}

test "once work on a ring begins, even in another tab, only its name can be changed" {
  office = open_ring(8, 2)
  office.click("Design")
  office.type("Bolts", "16")
  do_steps(open_tab("/"), 1)
  expect office.is_disabled("Bolts") and office.value("Bolts") == "8"
  office.type("Name", "Footing")
  office.click("Save")
  expect office.texts(css("h1")) == ["Footing"] and banner(office)[0] == "Pass 1 · step 2 of 4"
}

test "a started ring can be renamed, even if its file gives a neighbor less than its force" {
  file = pylon_file(open_ring(8, 2))
  tab = open_saved(file.replace(`"tighten_next","percent":100`, `"tighten_next","percent":80`))
  do_steps(tab, 1)
  tab.click("Design")
  tab.type("Name", "Footing")
  tab.click("Save")
  expect tab.texts(css("h1")) == ["Footing"]
}

test "renaming a started ring changes just its name, in each way that a file may differ from the form" {
  set_time_limit(120s)
  (was, now) = each(
    (`"tighten_previous","percent":100`, `"tighten_previous","percent":1`),
    (`"by_hand","percent":100`, `"by_hand","percent":50`),
    (`"Seat the new bolt"`, `" Seat the new bolt "`),
    (`"Seat the new bolt"`, `""`),
  )
  tab = open_saved(pylon_file(open_ring(8, 2)).replace(was, now))
  do_steps(tab, 1)
  before = pylon_file(tab)
  tab.click("Design")
  tab.type("Name", " ")
  expect before.contains(now) and tab.is_disabled("Save")
  tab.type("Name", "Footing")
  tab.click("Save")
  expect tab.count(css("dialog")) == 0 and pylon_file(tab) == before.replace(`"Base"`, `"Footing"`)
}

test "a form that was left open doesn't put back the forces that another tab has corrected" {
  stale = open_ring(8, 2)
  stale.click("Design")
  office = open_tab("/")
  office.click("Design")
  office.type("Force of pass 2", "1200")
  office.click("Save")
  stale.type("Name", "Footing")
  stale.click("Save")
  expect office.texts(css(".rounds li"))[1] == "Pass 2 1,200 N·m"
  expect stale.has_text(css(".toast"), "changed in another tab")
    and stale.value("Name") == "Footing"
}

test "removing the last ring leads to designing a first one" {
  tab = open_ring(8, 2)
  do_steps(tab, 1)
  press(tab, ["Design", "Remove ring", "Remove"])
  tab.click("Design the first ring")
  tab.click("Save")
  expect tab.texts(css("h1")) == ["Ring 1"] and banner(tab)[0] == "Pass 1 · step 1 of 12"
}

test "removing a ring doesn't put a failed wrench back to work on another" {
  tab = open_ring(8, 2)
  do_steps(tab, 2)
  add_ring(tab)
  do_steps(tab, 1)
  check(tab, "B", "It failed")
  press(tab, ["Design", "Remove ring", "Remove"])
  expect tab.texts(css("h1")) == ["Base"]
  expect banner(tab)[1] == "Stop work" and visitor.drawn_as(tab, "reopened") == [5, 7]
}
