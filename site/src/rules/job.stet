// The work on one ring: what has been done, and what the crew has to do next.
import ./design { Cause, Design, Force, has_tightening, share_of }
import ./pattern { Pattern, Turn, turns_on }
import ./record {
  Check, Event, Rework, Step, Work, at_stake, force_due, force_held, has_failed_since_good_check,
  has_moved_in, is_touched_since_good_check, quiet_run, steps_owed, visits,
}
import ./rework

pub type Refusal = not_the_next_step | not_in_this_step | no_such_bolt | no_such_wrench

pub type Job {
  pub readonly design: Design,
  pub readonly pattern: Pattern,
  pub readonly record: List<Event> = [],
  // The pass or circuit that's under way, and how many of its steps are done.
  pub readonly round: Size = 0,
  pub readonly steps_done: Size = 0,
  // How many steps of final circuits have gone by since a nut last moved, or was reworked.
  quiet_steps: Size = 0,
  // These come before any more of the round.
  pub readonly reworks: List<Rework> = [],
  // The wrenches that have failed a check, and haven't passed one since.
  pub readonly failed_wrenches: List<Size> = [],
}
  claim @pattern.bolts == @design.bolts and @pattern.wrenches == @design.wrenches
  claim @steps_done < @pattern.steps.size
  // Each earlier round visited every bolt exactly once, and no later round has visited any.
  claim every round: Int {
    every bolt in 0..@design.bolts {
      visits(@record, round, bolt)
        == if round == @round {
          @pattern.steps[..@steps_done].sum(turns => turns_on(turns, bolt))
        } else {
          Int(0 <= round < @round)
        }
    }
  }
  claim @quiet_steps == quiet_run(@record, @design)
  // The quiet steps go back no further than the first circuit, or the last nut that moved.
  claim if @round <= @design.forces.size { @quiet_steps <= @steps_done }
  claim if @round < @design.forces.size { @quiet_steps == 0 }
  claim every event in @record {
    (not has_moved_in(event, @round) or @quiet_steps < @steps_done)
      and (not has_moved_in(event, @round - 1) or @quiet_steps < @steps_done + @pattern.steps.size)
  }
  // Each round was worked at its own force.
  claim every event in @record {
    if event is :worked(work) and work.step.purpose is :round(round) {
      round <= @round and work.step.force == @design.force_in(round)
    }
  }
  // The wrenches that are out of use are the ones that the record says.
  claim every wrench: Size {
    @failed_wrenches.has(wrench) == has_failed_since_good_check(@record, wrench)
  }
  // The rework that's waiting is exactly what the record says is owed.
  claim every item in @reworks {
    steps_owed(@record, @design, item.bolt, item.cause)
      == @design.steps_after(item.cause).size - item.done
  }
  claim every bolt: Size {
    every cause: Cause {
      steps_owed(@record, @design, bolt, cause) == 0
        or any item in @reworks { item.bolt == bolt and item.cause == cause }
    }
  }
  claim rework.is_orderly(@reworks)
  // Each bolt holds the force of the last pass to visit it, or has a step to come that restores it.
  claim every bolt in 0..@design.bolts {
    force_held(@record, bolt) == force_due(@record, bolt) or any item in @reworks {
      item.bolt == bolt and has_tightening(@design.steps_after(item.cause), item.done)
    }
  }
  // That pass is the one under way if it has got there, and otherwise the one before.
  claim every bolt in 0..@design.bolts {
    if visits(@record, @round, bolt) > 0 {
      force_due(@record, bolt) == @design.force_in(@round)
    } else if @round > 0 {
      force_due(@record, bolt) == @design.force_in(@round - 1)
    } else {
      force_due(@record, bolt) is none and force_held(@record, bolt) is none
    }
  }
  // No rework names a bolt or a step that isn't there.
  claim every item in @reworks {
    item.bolt < @design.bolts and item.done < @design.steps_after(item.cause).size
  }
  // Each step that was recorded had this ring's bolts and wrenches, evenly spaced.
  claim every event in @record {
    if event is :worked(work) {
      pattern.is_balanced(work.step.turns, @design.bolts, @design.wrenches)
    }
  }
  // The record only grows, and its design never changes.
  claim every method { @record.starts_with(old @record) and @design == old @design }

pub fn Job.new(take design: Design) -> Job {
  claim result.design == design and result.record.is_empty()

  Job { pattern: Pattern(design.bolts, design.wrenches), design }
}

// Whether the tightening is over.
pub fn Job.is_settled(self) -> Bool {
  // It's over only after a whole circuit, at the last force, in which no nut moved.
  claim if result {
    @round > @design.forces.size
      and every bolt in 0..@design.bolts { visits(@record, @round - 1, bolt) == 1 }
      and every event in @record { not has_moved_in(event, @round - 1) }
  }

  // A circuit with rework in it doesn't count, and one that's quiet is never repeated.
  claim result
    == (@reworks.is_empty()
      and @steps_done == 0
      and quiet_run(@record, @design) >= @design.bolts.ceil_div(@design.wrenches))

  // Every bolt holds the last force, and each one that was reopened has had all of its steps.
  claim if result {
    every bolt in 0..@design.bolts { force_held(@record, bolt) == @design.forces.last() }
  }

  claim if result {
    every bolt: Size {
      every cause: Cause { steps_owed(@record, @design, bolt, cause) == 0 }
    }
  }

  @reworks.is_empty() and @steps_done == 0 and @quiet_steps >= @pattern.steps.size
}

// Whether the ring can be signed off.
pub fn Job.is_finished(self) -> Bool {
  // No bolt is left on the word of a wrench that hasn't passed a check since.
  claim result
    == (@is_settled() and every wrench in 0..@design.wrenches {
      every bolt: Size { not is_touched_since_good_check(@record, wrench, bolt) }
    })

  @is_settled() and @unchecked_wrenches().is_empty()
}

pub fn Job.unchecked_wrenches(self) -> List<Size> {
  claim every wrench in 0..@design.wrenches {
    result.has(wrench) == any bolt: Size { is_touched_since_good_check(@record, wrench, bolt) }
  }

  claim every wrench in result { wrench < @design.wrenches }

  var unchecked = List<Size>()
  for wrench in 0..@design.wrenches {
    if at_stake(@record, wrench).first() is some(bolt) {
      prove is_touched_since_good_check(@record, wrench, bolt)
      unchecked.push(wrench)
    }
  }

  unchecked
}

// The whole crew waits while a wrench is out, since the rest wouldn't be evenly spaced without it.
pub fn Job.next_step(self) -> Step? {
  claim (result is none) == (@is_settled() or not @failed_wrenches.is_empty())
  claim if result is some(step) {
    // A wrench that has failed is never put on a bolt.
    every turn in step.turns { not has_failed_since_good_check(@record, turn.wrench) }
  }

  // Nothing is tightened beyond the force of the round that's under way, even in rework.
  claim if result?.force is some(force) { force <= @design.force_in(@round) }

  // No pass or circuit goes on while any bolt is owed a step of rework.
  claim if result is some(step) and step.purpose is :round(_) {
    every bolt: Size {
      every cause: Cause { steps_owed(@record, @design, bolt, cause) == 0 }
    }
  }

  // By then each of them has been tightened again, to the force that it had reached.
  claim if result is some(step) and step.purpose is :round(_) {
    every bolt in 0..@design.bolts { force_held(@record, bolt) == force_due(@record, bolt) }
  }

  // No wrench is put on a bolt that's waiting to be replaced, except to fit the new one.
  claim if result is some(step) and step.force is not none {
    every turn in step.turns {
      steps_owed(@record, @design, turn.bolt, :replaced_bolt) == 0
        or (step.purpose is :rework(item)
          and item.bolt == turn.bolt
          and item.cause == :replaced_bolt)
    }
  }

  // Rework is done from the front of the queue, by the designer's steps.
  claim if result is some(step) and @reworks.first() is some(item) { step == @rework_step(item) }

  // Wrenches that work together are evenly spaced.
  claim if result is some(step) {
    pattern.is_balanced(step.turns, @design.bolts, @design.wrenches)
  }

  if @is_settled() or not @failed_wrenches.is_empty() { return none }
  if @reworks.first() is some(item) { return @rework_step(item) }
  Step {
    purpose: :round(@round),
    force: @design.force_in(@round),
    turns: @pattern.steps[@steps_done],
  }
}

// A bolt that no pass has reached stays hand tight, so that it isn't tightened out of turn. A
// neighbor that's itself waiting to be replaced isn't fit to be tightened. That may change
// as the queue is worked, so this is right only for the next step. See forecast.stet for the rest.
fn Job.rework_step(self, item: Rework) -> Step {
  require item.bolt < @design.bolts and item.done < @design.steps_after(item.cause).size
  claim if item.cause == :faulty_wrench { result.turns.all(turn => turn.bolt == item.bolt) }

  spec wanted = @design.steps_after(item.cause)[item.done]
  spec target = match wanted.action {
    :by_hand | :tighten => item.bolt
    :tighten_previous => if item.bolt == 0 { @design.bolts - 1 } else { item.bolt - 1 }
    :tighten_next => if item.bolt == @design.bolts - 1 { 0 } else { item.bolt + 1 }
  }

  claim result.purpose == :rework(item) and result.turns.size == 1
  claim result.turns[0].bolt == target
  claim if wanted.action != :by_hand
      and (target == item.bolt or not @reworks.has(Rework { bolt: target, cause: :replaced_bolt }))
      and force_due(@record, target) is some(due) {
    result.force == share_of(due, wanted.percent)
  } else {
    result.force is none
  }

  planned = @design.steps_after(item.cause)[item.done]
  bolt = (item.bolt + planned.action.shift).floor_mod(@design.bolts)
  is_unfit = bolt != item.bolt and @reworks.has(Rework { bolt, cause: :replaced_bolt })
  reached = if planned.action == :by_hand or is_unfit { none } else { @force_reached(bolt) }
  Step {
    purpose: :rework(item),
    force: reached.map(force => share_of(force, planned.percent)),
    turns: [Turn { wrench: @pattern.wrench_for(bolt), bolt }],
  }
}

pub fn Job.is_visited_this_round(self, bolt: Int) -> Bool {
  @pattern.steps[..@steps_done].any(turns => turns.any(turn => turn.bolt == bolt))
}

// The force of the last pass that visited the bolt.
pub fn Job.force_reached(self, bolt: Int) -> Force? {
  claim if 0 <= bolt < @design.bolts { result == force_due(@record, bolt) }

  if @is_visited_this_round(bolt) { return @design.force_in(@round) }
  if @round == 0 { return none }
  @design.force_in(@round - 1)
}

// The next step can be recorded, and so can a replacement or a check at any time.
pub spec fn Job.accepts(self, event: Event) -> Bool {
  match event {
    :worked(work) => @next_step() == work.step and every bolt in work.moved {
      any turn in work.step.turns { turn.bolt == bolt }
    }
    :replaced(bolt) => bolt < @design.bolts
    :checked(check) => check.wrench < @design.wrenches
  }
}

// Adds an event to the record, or refuses it and changes nothing.
pub fn Job.add(edit self, event: Event) {
  claim if succeeds { @record == old @record + [event] } else { identical(self, old self) }
  claim @design == old @design
  claim succeeds == (old self).accepts(event)

  // A failed check starts the rework of exactly the bolts that the wrench has touched since its
  // last good check, and a good check changes no rework at all.
  claim if succeeds and event is :checked(check) {
    every item: Rework {
      is_at_stake = is_touched_since_good_check(old @record, check.wrench, item.bolt)
      if is_at_stake and not check.passed and item.cause == :faulty_wrench {
        @reworks.has(item) == (item.done == 0)
      } else {
        @reworks.has(item) == (old @reworks).has(item)
      }
    }
  }

  // A new bolt starts its own rework, and leaves every other bolt's as it was.
  claim if succeeds and event is :replaced(bolt) {
    every item: Rework {
      if item.bolt == bolt {
        @reworks.has(item) == (item.cause == :replaced_bolt and item.done == 0)
      } else {
        @reworks.has(item) == (old @reworks).has(item)
      }
    }
  }

  match event {
    :worked(work) => @add_work(work)
    :replaced(bolt) => @add_replacement(bolt)
    :checked(check) => @add_check(check)
  }
}

// Work names the step that was on the screen, so a screen that's out of date can't skip a step.
fn Job.add_work(edit self, work: Work) {
  claim if succeeds { (old self).next_step() == work.step }

  // Rework leaves the queue only by being done, a step at a time.
  claim if succeeds and (old @reworks).first() is some(item) {
    if item.done + 1 == @design.steps_after(item.cause).size {
      @reworks == (old @reworks)[1..]
    } else {
      @reworks == (old @reworks).with_item_at(0, Rework { ..item, done: item.done + 1 })
    }
  }

  if @next_step() != work.step { fail Refusal.not_the_next_step }
  if not work.moved.all(bolt => work.step.turns.any(turn => turn.bolt == bolt)) {
    fail Refusal.not_in_this_step
  }

  @record.push(:worked(work))
  if edit @reworks.first() is some(item) {
    @quiet_steps = 0
    item.done += 1
    if item.done == @design.steps_after(item.cause).size { _ = @reworks.remove(0) }
    return
  }

  is_quiet = @design.is_circuit(@round) and work.moved.is_empty()
  @quiet_steps = if is_quiet { @quiet_steps + 1 } else { 0 }
  @steps_done += 1
  if @steps_done == @pattern.steps.size { (@round, @steps_done) = (@round + 1, 0) }
}

fn Job.add_replacement(edit self, bolt: Size) {
  claim succeeds == (bolt < @design.bolts)

  if bolt >= @design.bolts { fail Refusal.no_such_bolt }
  @record.push(:replaced(bolt))
  rework.replace_bolt(edit @reworks, bolt)
}

fn Job.add_check(edit self, check: Check) {
  claim succeeds == (check.wrench < @design.wrenches)
  claim if check.passed { @reworks == old @reworks }

  if check.wrench >= @design.wrenches { fail Refusal.no_such_wrench }
  @failed_wrenches.retain(wrench => wrench != check.wrench)
  if not check.passed {
    @failed_wrenches.push(check.wrench)
    rework.reopen(edit @reworks, at_stake(@record, check.wrench))
  }

  @record.push(:checked(check))
}
