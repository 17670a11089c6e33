// The crew's wrenches, and the checks that are made on them.
import icons { Icon }
import widgets/dialog
import ../rules/job { Job }
import ../rules/record { Check, at_stake }
import ../saved
import ../words

pub view Wrenches(job: Job, on.check: Size) {
  live unopened = saved.pylon.opening_checks(job.design)

  <ul class="wrenches" aria-label="Wrenches">
    for wrench in 0..job.design.wrenches {
      letter = words.letter(wrench)
      unchecked = saved.bolts_waiting_on(wrench)
      elsewhere = unchecked - at_stake(job.record, wrench).size
      <li data-wrench={wrench}>
        <b>{letter}</b>
        if job.failed_wrenches.has(wrench) {
          <span class="danger">"Failed, and out of use"</span>
        } else if @unopened.has(wrench) {
          <span>"Needs its opening check"</span>
        } else if unchecked == 0 {
          <span class="muted">"No bolts wait on a check"</span>
        } else {
          <span>
            "{unchecked.with_noun("bolt waits", "bolts wait")} on its next check{on_other_rings(elsewhere, unchecked)}"
          </span>
        }
        <button class="outlined" aria-label="Check wrench {letter}" on.click={on.check(wrench)}>
          <Icon name={icons.gauge}/>"Check"
        </button>
      </li>
    }
  </ul>
}

fn on_other_rings(elsewhere: Int, all: Int) -> Text {
  if elsewhere == 0 {
    ""
  } else if elsewhere == all {
    ", not on this ring"
  } else {
    ", {all - elsewhere} on this ring"
  }
}

pub view CheckDialog(wrench: Size, is_out: Bool, on.close) {
  var note = ""
  live rings = saved.stakes(wrench)

  fn answer(passed: Bool) {
    saved.record_check(Check { wrench, passed, note: @note.trim() })
    on.close()
  }

  <dialog.Dialog aria-labelledby="check-title" on.close={on.close()}>
    <div class="stack">
      <h2 id="check-title">"Did wrench {words.letter(wrench)} pass its check?"</h2>
      if is_out {
        <p>
          "It's out of use. Repair it or bring a spare, and check that before it goes on a bolt."
        </p>
      } else if @rings.is_empty() {
        <p>"No bolts wait on this check, so a failure would only take the wrench out of use."</p>
      } else {
        <p>"A failure reopens the bolts that it has touched since its last good check:"</p>
        <ul class="stakes">
          for i, (name, bolts) in @rings key i {
            <li><b>{name}</b>": {words.bolt_runs(bolts)}"</li>
          }
        </ul>
        <p>
          "Check the wrench that tightened these bolts, not a spare. If it can't be checked, answer that it failed."
        </p>
      }
      <label>
        "Note (optional)"
        <input value={edit @note} placeholder="Serial number, tester's reading"/>
      </label>
      <footer class="row">
        <button class="ghost" on.click={on.close()}>"Cancel"</button>
        <button class="danger end" on.click={answer(false)}>"It failed"</button>
        <button class="primary" on.click={answer(true)}>"It passed"</button>
      </footer>
    </div>
  </dialog.Dialog>
}
