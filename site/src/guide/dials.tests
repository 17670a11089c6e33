import json
import random
import test_tabs { BrowserTab, css, open_tab, wait }
import ../rules/crew
import ../rules/design { Design }
import ../rules/pylon as pylons { Pylon }
import ../visitor {
  banner, check, do_steps, file_with_clock, go_to_ring, open_file, open_ring, open_saved, open_top,
  press, pylon_file, replace_bolt,
}

with test_tabs

// What the cards say to set, as in "A 400 N·m".
fn told(tab: BrowserTab) -> List<Text> {
  tab.texts(css(".worker:has(.reset) :is(b, .reset)"))
    .chunks(2)
    .map(card => card.join("").replace("Wrench ", "").replace("Set to", ""))
}

test "a worker is told to set their wrench when its force changes, or after it has been checked" {
  tab = open_ring(5, 2)
  expect tab.texts(css(".reset")) == ["Set to 400 N·m", "Set to 400 N·m"]
  do_steps(tab, 1)
  expect tab.texts(css(".reset")) == []
  check(tab, "B", "It passed")
  expect tab.texts(css(".worker:has(.reset) b")) == ["Wrench B"]
  do_steps(tab, 2)
  expect tab.texts(css(".reset")) == ["Set to 900 N·m", "Set to 900 N·m"]
}

test "a worker who was told to raise the force is told to lower it again after Undo" {
  tab = open_ring(4, 2)
  do_steps(tab, 2)
  expect tab.texts(css(".reset")) == ["Set to 900 N·m", "Set to 900 N·m"]
  tab.click("Undo")
  expect tab.texts(css(".reset")) == ["Set to 400 N·m", "Set to 400 N·m"]
}

test "the same force on another ring is another setting, so the wrench has to be set again" {
  pylon = visitor.tower("Tower 14", top_steps: 1)
  (base, top) = (pylon.rings[0], pylon.rings[1])
  expect was_last_used_at(pylon.log, 0, Setting(top, 400))
    and not was_last_used_at(pylon.log, 0, Setting(base, 400))
    and not was_last_used_at(pylon.log, 0, Setting(top, 900))
}

// Top is about to go up to 900, and Base has had one step at 400.
fn open_between_forces() -> BrowserTab {
  tab = open_top()
  do_steps(tab, 4)
  go_to_ring(tab, "Base")
  do_steps(tab, 1)
  tab
}

test "workers who were told 900 in a second tab are told 400 in the first" {
  first = open_between_forces()
  expect told(first) == []
  second = open_tab("/")
  go_to_ring(second, "Top")
  expect told(second) == ["A 900 N·m", "B 900 N·m"]
  second.close()
  expect banner(first)[0] == "Pass 1 · step 2 of 3" and told(first) == ["A 400 N·m", "B 400 N·m"]
  do_steps(first, 1)
  expect told(first) == []
}

test "a phone that already had the page open gives the force after it opens the laptop's file" {
  phone = open_tab("/", browser: "phone")
  laptop = open_between_forces()
  go_to_ring(laptop, "Top")
  open_file(phone, pylon_file(laptop))
  expect phone.texts(css("h1")) == ["Base"]
  expect told(phone) == ["A 400 N·m", "B 400 N·m", "C 400 N·m", "D 400 N·m"]
}

test "the cards are right after a file from a device whose clock is fast or slow" {
  tab = open_tab("/")
  file = file_with_clock(visitor.tower("Tower 14", 3), each(10m, 0m - 10m))
  open_file(tab, file)
  expect told(tab) == ["A 400 N·m", "B 400 N·m"]
  do_steps(tab, 1)
  expect told(tab) == ["A 900 N·m", "B 900 N·m"]
  press(tab, ["Undo"])
  expect told(tab) == ["A 400 N·m", "B 400 N·m"]
  tab.reload()
  expect told(tab) == ["A 400 N·m", "B 400 N·m"] and pylon_file(tab) == file
  do_steps(tab, 2)
  expect banner(tab)[0] == "Pass 2 · step 2 of 4" and told(tab) == []
}

test "a card that stays in sight goes on telling its worker, and a hidden one doesn't" {
  first = open_between_forces()
  second = open_tab("/")
  go_to_ring(second, "Top")
  do_steps(first, 1)
  expect told(first) == ["A 400 N·m", "B 400 N·m"]
  second.hide()
  press(first, ["Undo", "Done"])
  expect told(first) == []
  second.show()
  expect told(first) == ["A 400 N·m", "B 400 N·m"]
}

test "a second tab's cards are heard of even when storage is full" {
  first = open_between_forces()
  first.set_storage_full(true)
  second = open_tab("/")
  second.set_storage_full(true)
  go_to_ring(second, "Top")
  second.close()
  expect told(first) == ["A 400 N·m", "B 400 N·m"]
}

test "a tab that was frozen while another said 900 finds out when it's shown" {
  tab = open_between_forces()
  tab.hide()
  tab.store(:local, "dial/1", none, is_heard: false)
  tab.show()
  expect told(tab) == ["B 400 N·m"]
}

type Act =
  | done
  | undo
  | replace(bolt: Int)
  | swap_wrench
  | other_ring
  | reload
  // It's opened if there's only one.
  | other_tab
  | close_tab
  // The pylon comes back from a device whose clock is this far ahead, with one more step done.
  | file(ahead: Duration)

fn open_two_rings() -> BrowserTab {
  var pylon = Pylon("Test pylon")
  _ = pylon.add_ring("Base", Design { ..design.sample(), bolts: 3, forces: [400, 800] })
  _ = pylon.add_ring("Top", Design { ..design.sample(), bolts: 4, forces: [400], unit: :bar })
  crew.pass_checks(edit pylon, 2)
  open_saved(json.encode(pylon))
}

// The workers look at `tab`. The `other` is hidden, unless the two are side by side.
type Device { tab: BrowserTab, other: BrowserTab? = none, is_side_by_side: Bool }

fn Device.act_out(edit self, act: Act) {
  tab = @tab
  match act {
    :done => if tab.is_visible(css("#done")) { do_steps(tab, 1) }
    :undo => if tab.is_enabled("Undo") {
      tab.click("Undo")
      if tab.is_visible("Take it back") { tab.click("Take it back") }
    }
    :replace(bolt) => replace_bolt(tab, bolt + 1)
    :swap_wrench => for answer in ["It failed", "It passed"] { check(tab, "B", answer) }
    :other_ring => go_to_ring(tab, if tab.texts(css("h1")) == ["Base"] { "Top" } else { "Base" })
    :reload => tab.reload()
    :other_tab => {
      (@tab, @other) = (@other else open_tab("/"), tab)
      if not @is_side_by_side { tab.hide() }
      @tab.show()
    }
    :close_tab => if @other.take() is some(other) {
      tab.close()
      other.show()
      @tab = other
    }
    :file(ahead) => {
      var pylon = pylons.read(pylon_file(tab)) else panic("the page wrote it")
      id = pylon.latest_ring() else panic("it has rings")
      if pylon.next_step(crew.job_of(pylon, id)) is not none { crew.work_on(edit pylon, id, 1) }
      open_file(tab, file_with_clock(pylon, ahead))
    }
  }

  wait(1s)
}

// These workers turn their dials only when their cards say so. They aren't told again for a step
// that follows theirs at the same force, unless another tab is in sight.
fn expect_right_forces(acts: [Act], is_side_by_side: Bool = false) {
  var device = Device { tab: open_two_rings(), is_side_by_side }
  var dials: List<Text> = ["", ""], last_forces: List<Text?> = [none, none]

  // The reload is only a look at the first step.
  for act in [Act.reload] + acts {
    device.act_out(act)

    // A tester or another device may have left a dial anywhere.
    if act is :swap_wrench { dials[1] = "" }
    if act is :file(_) { dials = ["", ""] }

    tab = device.tab
    force = banner(tab)[1]
    is_alone = device.other is none or not is_side_by_side
    for wrench in 0..2 {
      card = ".worker[data-wrench='{wrench}']"
      has_turn = tab.is_visible(css(card)) and force[0].is_digit()
      if tab.texts(css("{card} .reset")).first() is some(setting) {
        expect not (act is :done and is_alone and last_forces[wrench] == force)
        dials[wrench] = setting
      }

      if has_turn { expect dials[wrench] == "Set to {force}" }
      last_forces[wrench] = if has_turn { force } else { none }
    }
  }
}

test "a bolt that's replaced as a pass begins doesn't get its neighbor the new force" {
  expect_right_forces([:done, :done, :replace(0), :done, :done, :done])
}

test "workers who go by their cards always have the step's force" {
  set_time_limit(120s)
  var rng = random.new(each(0..8))
  expect_right_forces(List.filled_by(40, _ => match rng.below(12) {
    0 | 1 => Act.undo
    2 => :replace(rng.below(3))
    3 => :swap_wrench
    4 => :other_ring
    5 => :reload
    else => :done
  }))
}

test "workers who go by their cards have the step's force, whatever the device's tabs, files and clock" {
  set_time_limit(120s)
  seed = each(0..12)
  var rng = random.new(seed)
  acts = List.filled_by(40, _ => match rng.below(20) {
    0 | 1 => Act.undo
    2 => :replace(rng.below(3))
    3 => :swap_wrench
    4 | 5 | 6 => :other_ring
    7 => :reload
    8..=11 => :other_tab
    12 => :close_tab
    13 => :file(10m * (rng.below(3) - 1))
    else => :done
  })

  expect_right_forces(acts, is_side_by_side: seed % 2 == 0)
}
