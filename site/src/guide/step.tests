import json
import test_tabs { BrowserTab, css, wait }
import ../rules/design { Design }
import ../rules/pylon { Pylon }
import ../visitor { banner, check, do_steps, go_to_ring, open_saved }

with test_tabs

type Act = done | undo | replace(bolt: u8) | swap_wrench | other_ring | reload
type Acts = List<Act> where it.size <= 8

fn open_two_rings() -> BrowserTab {
  var pylon = Pylon("Test pylon")
  _ = pylon.add_ring("Base", Design { ..design.sample(), bolts: 3, forces: [400, 800] })
  _ = pylon.add_ring("Top", Design { ..design.sample(), bolts: 4, forces: [400], unit: :bar })
  open_saved(json.encode(pylon))
}

fn act_out(tab: BrowserTab, act: Act) {
  match act {
    :done => if tab.is_visible(css("#done")) { do_steps(tab, 1) }
    :undo => if tab.is_enabled("Undo") {
      tab.click("Undo")
      if tab.is_visible("Take it back") { tab.click("Take it back") }
    }
    :replace(bolt) => {
      tab.click(css(".plan [data-bolt='{1 + bolt % 3}']"))
      tab.click("Replace it")
    }
    :swap_wrench => for answer in ["It failed", "It passed"] { check(tab, "B", answer) }
    :other_ring => go_to_ring(tab, if tab.texts(css("h1")) == ["Base"] { "Top" } else { "Base" })
    :reload => tab.reload()
  }

  wait(1s)
}

test "workers who set their wrenches only when their cards say so always have the step's force" (
  acts: Acts,
) {
  set_time_limit(120s)
  tab = open_two_rings()
  var dials: List<Text> = ["", ""]

  // The first of these is only a look at the first step.
  for act in [Act.reload, :done] + acts {
    act_out(tab, act)
    for wrench in 0..2 {
      card = ".worker[data-wrench='{wrench}']"
      if tab.texts(css("{card} .reset")).first() is some(told) { dials[wrench] = told }
      force = banner(tab)[1]
      if tab.is_visible(css(card)) and force[0].is_digit() {
        expect dials[wrench] == "Set to {force}"
      }
    }
  }
}
