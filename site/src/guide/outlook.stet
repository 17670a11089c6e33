// What goes under the banner when there's more to say than the next step.
import ../rules/design { Cause }
import ../rules/forecast
import ../rules/job { Job }
import ../rules/record { Rework, Step }
import ../words

// The reopened bolts, in the order that they'll be done, and the steps for the first of them.
pub view ReworkQueue(job: Job) {
  first = job.reworks.first() else return

  <section class="sheet queue" aria-label="Rework">
    <h3>"Rework, in order"</h3>
    <ol class="bolts">
      for i, item in job.reworks key i {
        <li>"{item.bolt + 1}{if item.cause == :replaced_bolt { " new" } else { "" }}"</li>
      }
    </ol>
    <ol class="steps">
      for done, step in steps_of_first(job, first) key done {
        <li class.done={done < first.done} aria-current={if done == first.done { "step" }}>
          {words.step(step, job.design)}
        </li>
      }
    </ol>
  </section>
}

// No other work comes between one bolt's steps, so those that are done are the last in the record.
fn steps_of_first(job: Job, first: Rework) -> List<Step> {
  past = job.record.filter_map(event => if event is :worked(work) { some(work.step) } else { none })
  to_do = job.design.steps_after(first.cause).size - first.done
  past[past.size - first.done..] + forecast.rework(job)[..to_do]
}

// What it took to settle the ring.
pub view Summary(job: Job) {
  <dl class="sheet stats">
    <div><dt>"Final circuits"</dt><dd>"{job.round - job.design.forces.size}"</dd></div>
    <div><dt>"Bolts replaced"</dt><dd>"{bolts_reworked(job, :replaced_bolt)}"</dd></div>
    <div><dt>"Redone after a check"</dt><dd>"{bolts_reworked(job, :faulty_wrench)}"</dd></div>
  </dl>
}

fn bolts_reworked(job: Job, cause: Cause) -> Int {
  var bolts = Set<Size>()
  for event in job.record {
    if event is :worked(work) and work.step.purpose is :rework(item) and item.cause == cause {
      bolts.add(item.bolt)
    }
  }

  bolts.size
}
