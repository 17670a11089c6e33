// The crew's wrenches, and the checks that are made on them.
import icons { Icon }
import widgets/dialog
import ../rules/job { Job }
import ../rules/record { Check, StandIn }
import ../saved
import ../words
import ./entries

pub view Wrenches(job: Job, on.check: Size, on.stand_down: Size, on.stand_in: StandIn) {
  live unopened = saved.pylon.opening_checks(job)
  live idle = saved.pylon.idle_wrenches(job)

  <ul class="wrenches" aria-label="Wrenches">
    for wrench in listed(job) {
      letter = words.letter(wrench)
      unchecked = saved.bolts_waiting_on(wrench)
      elsewhere = unchecked - job.waiting_on(wrench).size
      is_stood_down = job.stood_down.has(wrench)
      <li data-wrench={wrench}>
        <b>{letter}</b>
        <div class="state">
          if wrench >= job.design.wrenches {
            match job.holders.find(wrench) {
              some(place) => <strong>"Standing in for {words.letter(place)}"</strong>
              none => <strong>"No longer standing in"</strong>
            }
          }
          if is_stood_down {
            <span>"Stood down, until it passes a check"</span>
          } else if job.out_wrenches.has(wrench) {
            <span class="danger">"Failed, and out of use"</span>
          } else if @unopened.has(wrench) {
            <span>"Needs its opening check"</span>
          } else if unchecked == 0 {
            <span class="muted">"No bolts wait on a check"</span>
          } else {
            <span>
              "{unchecked.with_noun("bolt waits", "bolts wait")} on its next check{on_other_rings(elsewhere, unchecked)}"
            </span>
          }
        </div>
        <button
          class="outlined"
          aria-label="Stand down wrench {letter}"
          disabled={is_stood_down}
          on.click={on.stand_down(wrench)}
        >
          "Stand down"
        </button>
        <button class="outlined" aria-label="Check wrench {letter}" on.click={on.check(wrench)}>
          <Icon name={icons.gauge}/>"Check"
        </button>
        if job.empty_place_of(wrench) is some(place) and not @idle.is_empty() {
          <div class="offers" role="group" aria-label="Stand-ins for {letter}">
            for other in @idle {
              <button class="outlined" on.click={on.stand_in(StandIn { wrench: other, place })}>
                "Use {words.letter(other)} instead"
              </button>
            }
          </div>
        }
      </li>
    }
  </ul>
}

// The ring's own wrenches, each followed by its stand-in, and then any earlier stand-ins that bolts
// here still wait on.
fn listed(job: Job) -> List<Size> {
  var wrenches = List<Size>()
  for place in 0..job.design.wrenches {
    wrenches.push(place)
    if job.wrench_in(place) != place { wrenches.push(job.wrench_in(place)) }
  }

  wrenches + job.unchecked_wrenches().filter(wrench => not wrenches.has(wrench))
}

fn on_other_rings(elsewhere: Int, all: Int) -> Text {
  if elsewhere == 0 {
    ""
  } else if elsewhere == all {
    ", not on this ring"
  } else {
    ", {all - elsewhere} on this ring"
  }
}

// If the wrench `is_leaving`, its stand-down comes next, so an answer doesn't call `on.close`.
pub view CheckDialog(wrench: Size, is_out: Bool, is_leaving: Bool = false, on.close) {
  var note = ""
  live rings = saved.stakes(wrench)
  live is_stood_down = saved.pylon.is_stood_down(wrench)

  fn answer(passed: Bool) {
    entries.add_check(Check { wrench, passed, note: @note.trim() })
    if not is_leaving { on.close() }
  }

  <dialog.Dialog aria-labelledby="check-title" on.close={on.close()}>
    <div class="stack">
      <h2 id="check-title">"Did wrench {words.letter(wrench)} pass its check?"</h2>
      if is_leaving {
        <p class="alert warning">
          "It can't be stood down while bolts wait on its check, so check it first."
        </p>
      }
      if @is_stood_down {
        <p>"It's stood down. A good check brings it back, and a failed one isn't recorded."</p>
      } else if is_out {
        <p>
          "It's out of use. Repair it or bring a spare, and check that before it goes on a bolt."
        </p>
      } else if @rings.is_empty() {
        <p>"No bolts wait on this check, so a failure would only take the wrench out of use."</p>
      } else {
        <p>"A failure reopens the bolts that it has touched since its last good check:"</p>
        <ul class="stakes">
          for i, (name, bolts) in @rings key i {
            <li><b>{name}</b>": {words.bolt_runs(bolts)}"</li>
          }
        </ul>
        <p>
          "Check the wrench that tightened these bolts, not a spare. If it can't be checked, answer that it failed."
        </p>
      }
      <label>
        "Note (optional)"
        <input value={edit @note} placeholder="Serial number, tester's reading"/>
      </label>
      <footer class="row">
        <button class="ghost" on.click={on.close()}>"Cancel"</button>
        <button class="danger end" disabled={@is_stood_down} on.click={answer(false)}>
          "It failed"
        </button>
        <button class="primary" on.click={answer(true)}>"It passed"</button>
      </footer>
    </div>
  </dialog.Dialog>
}
