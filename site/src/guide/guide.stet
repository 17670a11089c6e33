// The screen that the crew works from.
import icons { Icon }
import ../drawing/nuts { Nut }
import ../drawing/plan { Plan }
import ../presses
import ../rules/job { Job }
import ../rules/pattern { Turn, arc_of }
import ../rules/pylon { Ring }
import ../saved
import ../words
import ./entries
import ./halt { Halt }
import ./outlook { ReworkQueue, Summary }
import ./replace { ReplaceDialog }
import ./stand_down { StandDownDialog }
import ./step { StepCard }
import ./wrenches { CheckDialog, Wrenches }

type Question = check(wrench: Size) | stand_down(wrench: Size) | replace(bolt: Size?)

pub view Guide(ring: Ring, job: Job) {
  var asking: Question? = none
  live step = saved.pylon.next_step(job)
  live shown = nuts.of(job)

  if job.design.may_leave_slack() {
    <p class="alert warning slack">
      "This ring's rework may leave a nut slack, since it has a step by hand after the last tightening."
    </p>
  }
  <div class="guide">
    <div class="top">
      <Progress job={job}/>
      <button
        class="outlined"
        disabled={saved.pylon.undoable(ring) is none}
        on.keydown={presses.ignore_held_enter(event)}
        on.click={entries.undo(ring, event)}
      >
        <Icon name={icons.undo_2}/>"Undo"
      </button>
      <button class="outlined" on.click={@asking = :replace(none)}>
        <Icon name={icons.bolt}/>"Replace a bolt"
      </button>
    </div>
    <section class="now" aria-label="What to do now">
      if @step is some(step) {
        <StepCard ring={ring} job={job} step={step} nuts={@shown}/>
      } else {
        <Halt
          job={job}
          on.check={@asking = :check(value)}
          on.stand_down={@asking = :stand_down(value)}
        />
      }
      if job.is_settled() { <Summary job={job}/> } else { <ReworkQueue job={job}/> }
    </section>
    <figure class="overview">
      <Plan
        arcs={arcs(job, @step?.turns else last_circuit(job).flat_map(turns => turns))}
        nuts={@shown}
        traced={if job.is_settled() { last_circuit(job) } else { job.order.done }}
        now={@step?.turns else []}
        on.pick={@asking = :replace(value)}
      />
      <figcaption>
        for nut in Nut.all if @shown.has(nut) {
          <span data-nut={nut}>"{@shown.count(it => it == nut)} {meaning(nut, job)}"</span>
        }
      </figcaption>
    </figure>
    <div class="bench">
      <Wrenches
        job={job}
        on.check={@asking = :check(value)}
        on.stand_down={@asking = :stand_down(value)}
        on.stand_in={entries.add_stand_in(ring.id, value)}
      />
    </div>
    match @asking {
      some(:check(wrench)) => <CheckDialog
        wrench={wrench}
        is_out={job.out_wrenches.has(wrench)}
        on.close={@asking = none}
      />
      some(:stand_down(wrench)) => <StandDownDialog wrench={wrench} on.close={@asking = none}/>
      some(:replace(bolt)) => <ReplaceDialog
        ring={ring}
        job={job}
        picked={bolt}
        on.close={@asking = none}
      />
      none => {}
    }
  </div>
}

// The steps of the circuit that settled the ring, if one has.
fn last_circuit(job: Job) -> List<List<Turn>> {
  if not job.is_settled() { return [] }
  job.record.filter_map(
    event => if event is :worked(work) and work.step.purpose == :round(job.round - 1) {
      some(work.step.turns)
    } else {
      none
    }
  )
}

// The wrenches that this round was laid out for, unless their arcs would now mislead.
fn arcs(job: Job, turns: [Turn]) -> List<Size> {
  places = job.order.planned.filled_places
  planned = places.map(place => job.wrench_in(place))
  is_as_planned = places.all(place => job.team.filled_places.has(place))
    and turns.all(turn => turn.wrench == planned[arc_of(turn.bolt, job.design.bolts, planned.size)])
  if is_as_planned { planned } else { [] }
}

fn meaning(nut: Nut, job: Job) -> Text {
  force = words.force(job.design.force_in(job.round), job.design)
  is_circuit = job.design.is_circuit(job.round)
  match nut {
    :loose => "hand tight"
    :waiting if is_circuit => "to try"
    :waiting => "at {words.force(job.design.force_in(max(job.round - 1, 0)), job.design)}"
    :visited if is_circuit => "tried"
    :visited => "at {force}"
    :reopened => "reopened"
    :settled => "settled at {force}"
  }
}

// A bar for each pass, and one for each final circuit so far.
view Progress(job: Job) {
  steps = job.step_count()
  rounds = if job.is_settled() { job.round } else { max(job.round, job.design.forces.size) + 1 }

  <ol class="rounds" aria-label="Passes">
    for round in 0..rounds {
      done = if round < job.round {
        steps
      } else if round == job.round {
        job.order.done.size
      } else {
        0
      }
      name = words.round(round, job.design)
      <li aria-current={if round == job.round { "step" }}>
        <progress aria-label={name} max={steps} value={done}></progress>
        <b>{name}</b>
        " "
        <span>{words.force(job.design.force_in(round), job.design)}</span>
      </li>
    }
  </ol>
}
