// The work on one ring: what has been done, and what the crew has to do next.
import ./design { Design }
import ./pattern { Pattern, turns_on }
import ./record { Event, Step, Work, has_moved_in, visits }

pub type Refusal = not_the_next_step | not_in_this_step

pub type Job {
  pub readonly design: Design,
  pub readonly pattern: Pattern,
  pub readonly record: List<Event> = [],
  // The pass or circuit that's under way, and how many of its steps are done.
  pub readonly round: Size = 0,
  pub readonly steps_done: Size = 0,
  // How many steps of final circuits have gone by since a nut last moved.
  quiet_steps: Size = 0,
}
  claim @pattern.bolts == @design.bolts and @pattern.wrenches == @design.wrenches
  claim @steps_done < @pattern.steps.size
  // Each earlier round visited every bolt exactly once, and no later round has visited any.
  claim every round: Int {
    every bolt in 0..@design.bolts {
      visits(@record, round, bolt)
        == if round == @round {
          @pattern.steps[..@steps_done].sum(turns => turns_on(turns, bolt))
        } else {
          Int(0 <= round < @round)
        }
    }
  }
  // The quiet steps go back no further than the first circuit, or the last nut that moved.
  claim if @round <= @design.forces.size { @quiet_steps <= @steps_done }
  claim if @round < @design.forces.size { @quiet_steps == 0 }
  claim every event in @record {
    (not has_moved_in(event, @round) or @quiet_steps < @steps_done)
      and (not has_moved_in(event, @round - 1) or @quiet_steps < @steps_done + @pattern.steps.size)
  }
  claim every event in @record {
    if event is :worked(work) and work.step.purpose is :round(round) {
      round <= @round and work.step.force == @design.force_in(round)
    }
  }

pub fn Job.new(take design: Design) -> Job {
  claim result.design == design and result.record.is_empty()

  Job { pattern: Pattern(design.bolts, design.wrenches), design }
}

// Whether the tightening is over.
pub fn Job.is_settled(self) -> Bool {
  // It's over only after a whole circuit, at the last force, in which no nut moved.
  claim if result {
    @round > @design.forces.size
      and every bolt in 0..@design.bolts { visits(@record, @round - 1, bolt) == 1 }
      and every event in @record { not has_moved_in(event, @round - 1) }
  }

  @steps_done == 0 and @quiet_steps >= @pattern.steps.size
}

pub fn Job.next_step(self) -> Step? {
  claim (result is none) == @is_settled()

  if @is_settled() { return none }
  Step {
    purpose: :round(@round),
    force: @design.force_in(@round),
    turns: @pattern.steps[@steps_done],
  }
}

// Adds an event to the record, or refuses it and changes nothing.
pub fn Job.add(edit self, event: Event) {
  claim if succeeds { @record == old @record + [event] } else { identical(self, old self) }
  claim @design == old @design

  match event {
    :worked(work) => @add_work(work)
  }
}

// Work names the step that was on the screen, so a screen that's out of date can't skip a step.
fn Job.add_work(edit self, work: Work) {
  claim if succeeds { (old self).next_step() == work.step }

  if @next_step() != work.step { fail Refusal.not_the_next_step }
  if not work.moved.all(bolt => work.step.turns.any(turn => turn.bolt == bolt)) {
    fail Refusal.not_in_this_step
  }

  @record.push(:worked(work))
  @quiet_steps = if @design.is_circuit(@round) and work.moved.is_empty() {
    @quiet_steps + 1
  } else {
    0
  }

  @steps_done += 1
  if @steps_done == @pattern.steps.size { (@round, @steps_done) = (@round + 1, 0) }
}
