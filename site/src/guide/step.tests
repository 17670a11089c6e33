import json
import random
import test_tabs { BrowserTab, css, wait }
import ../rules/crew
import ../rules/design { Design }
import ../rules/pylon { Pylon }
import ../visitor { banner, check, do_steps, go_to_ring, open_saved }

with test_tabs

type Act = done | undo | replace(bolt: Int) | swap_wrench | other_ring | reload

fn open_two_rings() -> BrowserTab {
  var pylon = Pylon("Test pylon")
  _ = pylon.add_ring("Base", Design { ..design.sample(), bolts: 3, forces: [400, 800] })
  _ = pylon.add_ring("Top", Design { ..design.sample(), bolts: 4, forces: [400], unit: :bar })
  crew.pass_checks(edit pylon, 2)
  open_saved(json.encode(pylon))
}

fn act_out(tab: BrowserTab, act: Act) {
  match act {
    :done => if tab.is_visible(css("#done")) { do_steps(tab, 1) }
    :undo => if tab.is_enabled("Undo") {
      tab.click("Undo")
      if tab.is_visible("Take it back") { tab.click("Take it back") }
    }
    :replace(bolt) => {
      tab.click(css(".plan [data-bolt='{bolt + 1}']"))
      tab.click("Replace it")
    }
    :swap_wrench => for answer in ["It failed", "It passed"] { check(tab, "B", answer) }
    :other_ring => go_to_ring(tab, if tab.texts(css("h1")) == ["Base"] { "Top" } else { "Base" })
    :reload => tab.reload()
  }

  wait(1s)
}

// These workers turn their dials only when their cards say so.
fn expect_right_forces(acts: [Act]) {
  tab = open_two_rings()
  var dials: List<Text> = ["", ""]

  // The reload is only a look at the first step.
  for act in [Act.reload] + acts {
    act_out(tab, act)
    force = banner(tab)[1]
    for wrench in 0..2 {
      card = ".worker[data-wrench='{wrench}']"
      if tab.texts(css("{card} .reset")).first() is some(told) { dials[wrench] = told }
      if tab.is_visible(css(card)) and force[0].is_digit() {
        expect dials[wrench] == "Set to {force}"
      }
    }
  }
}

test "a bolt that's replaced as a pass begins doesn't get its neighbor the new force" {
  expect_right_forces([:done, :done, :replace(0), :done, :done, :done])
}

test "workers who go by their cards always have the step's force" {
  set_time_limit(120s)
  var rng = random.new(each(0..8))
  expect_right_forces(List.filled_by(40, _ => match rng.below(12) {
    0 | 1 => Act.undo
    2 => :replace(rng.below(3))
    3 => :swap_wrench
    4 => :other_ring
    5 => :reload
    else => :done
  }))
}
