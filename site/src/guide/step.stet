// The step that the crew is on.
import icons { Icon }
import ../rules/job { Job }
import ../rules/pylon { Ring }
import ../rules/record { Step, Work }
import ../saved
import ../words

pub view StepCard(ring: Ring, job: Job, step: Step) {
  <div class="order">
    <div>
      <p class="where">
        "{words.round(job.round, job.design)} · step {job.steps_done + 1} of {job.pattern.steps.size}"
      </p>
      if step.force is some(force) { <h2 class="force">{words.force(force, job.design)}</h2> }
      <p class="instruction">"Tighten {words.bolts(step.turns.map(turn => turn.bolt))}."</p>
    </div>
    <button class="primary done" on.click={saved.record_work(ring.id, Work { step })}>
      <Icon name={icons.check}/>"Done"
    </button>
  </div>
}
