// The step that the crew is on, and each worker's part in it.
import icons { Icon }
import ../drawing/eye_level { EyeLevel }
import ../drawing/nuts { Nut }
import ../presses
import ../rules/job { Job }
import ../rules/pattern { Turn }
import ../rules/pylon { Ring }
import ../rules/record { Step }
import ../rules/walk
import ../saved
import ../ticks
import ../words
import ./banner { Banner }
import ./dials { SetTo }
import ./entries

pub view StepCard(ring: Ring, job: Job, step: Step, nuts: [Nut]) {
  live work = ticks.work_for(ring.id, step)
  live is_circuit = step.purpose is :round(round) and job.design.is_circuit(round)

  <Banner
    data-tone={if step.purpose is :rework(_) { "bad" }}
    place={place(job, step)}
    title={words.setting(step, job.design)}
    detail={instruction(job, step)}
  >
    // These are kept with the button, so that nobody can press it without having seen them.
    if @is_circuit {
      <div class="ticks">
        for turn in step.turns key turn.wrench {
          <label class="moved" data-wrench={turn.wrench}>
            <input
              type="checkbox"
              checked={@work.moved.has(turn.bolt)}
              on.change={ticks.set(ring.id, step, turn.bolt, checked)}
            />
            "Nut {turn.bolt + 1} moved"
          </label>
        }
      </div>
    }
    <button
      id="done"
      on.keydown={presses.ignore_held_enter(event)}
      class="primary large"
      on.click={entries.add_work(ring, @work, event)}
    >
      <Icon name={icons.check}/>
      if not @is_circuit {
        "Done"
      } else if @work.moved.is_empty() {
        "No nut moved"
      } else {
        "{@work.moved.size.with_noun("nut", "nuts")} moved"
      }
    </button>
  </Banner>
  <ul class="crew" aria-label="The crew">
    for turn in step.turns key turn.wrench {
      <Worker job={job} step={step} turn={turn} nuts={nuts}>
        if step.force is some(force) {
          <SetTo ring={ring} wrench={turn.wrench} force={force}/>
        }
      </Worker>
    }
    resting = job.at_work()
      .map(wrench => Int(wrench))
      .filter(wrench => not step.turns.any(turn => turn.wrench == wrench))
    if not resting.is_empty() {
      <li class="resting">"Resting for this step: {words.wrenches(resting)}."</li>
    }
  </ul>
}

view Worker(job: Job, step: Step, turn: Turn, nuts: [Nut], children: view()) {
  came_from = walk.last_bolt(job.record, turn.wrench)

  <li class="worker" data-wrench={turn.wrench}>
    <div>
      <b>"Wrench {words.letter(turn.wrench)}"</b>
      <h3>"Bolt {turn.bolt + 1}"</h3>
      <p>{words.walk(came_from, turn.bolt, job.design.bolts)}</p>
      children()
    </div>
    <EyeLevel own={turn} crew={step.turns} nuts={nuts} came_from={came_from}/>
  </li>
}

fn place(job: Job, step: Step) -> Text {
  match step.purpose {
    :round(round) => {
      "{words.round(round, job.design)} · step {job.order.done.size + 1} of {job.step_count()}"
    }
    :rework(item) => {
      steps = job.design.steps_after(item.cause).size
      "{words.rework(item)} · step {item.done + 1} of {steps}"
    }
  }
}

fn instruction(job: Job, step: Step) -> Text {
  bolts = words.bolts(step.turns.map(turn => turn.bolt))
  together = if step.turns.size > 1 { " together" } else { "" }
  match step.purpose {
    :rework(item) => words.rework_instruction(item, step, job.design)
    :round(round) if job.design.is_circuit(round) =>
      "Try {bolts}{together}, and tick any nut that moves."
    :round(_) => "Tighten {bolts}{together}."
  }
}
