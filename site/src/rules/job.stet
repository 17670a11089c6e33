// The work on one ring: what has been done, and what the crew has to do next. record.stet has
// the spec functions that the claims here use.
import ./design { Cause, Design, Force, has_tightening, share_of }
import ./order { Order, Team, bolts_in, visits_in }
import ./pattern { Turn, arc_of, max_wrenches, turns_on }
import ./record {
  Check, Event, Rework, StandDown, StandIn, Step, Work, at_stake, force_due, force_held,
  has_failed_since_good_check, has_moved_in, has_stood_in, holder, is_stood_down,
  is_touched_since_good_check, is_uncovered, owes_check, quiet_run, steps_owed, visits,
}
import ./rework

part job_wrenches, job_events

pub type Refusal =
  | not_the_next_step
  | not_in_this_step
  | no_such_bolt
  | needs_check
  | no_empty_place
  | not_idle

pub type Job {
  pub readonly design: Design,
  // This has the checks and stand-downs of other rings' wrenches too, since one may be borrowed.
  pub readonly record: List<Event> = [],
  // The pass or circuit that's under way, and its steps.
  pub readonly round: Size = 0,
  pub readonly order: Order,
  // How many bolts have been tried in final circuits since a nut last moved, or was reworked.
  quiet_bolts: Size = 0,
  // These come before any more of the round.
  pub readonly reworks: List<Rework> = [],
  // A wrench is out once it has failed a check, until it passes one or is stood down.
  pub readonly out_wrenches: List<Size> = [],
  pub readonly stood_down: List<Size> = [],
  // Who has each place: its own wrench, a stand-in, or nobody.
  pub readonly holders: List<Size?>,
  // The places that somebody has.
  pub readonly team: Team,
}
  // The record only grows, and its design never changes.
  claim every method { @record.starts_with(old @record) and @design == old @design }
  // Its order and its team are for this ring, and the order has a step to come.
  claim @order.bolts == @design.bolts and @order.planned.place_count == @design.wrenches
  claim @team.place_count == @design.wrenches and not @order.ahead.is_empty()
  // ## Passes and final circuits
  // Each earlier round visited every bolt exactly once, and no later round has visited any.
  claim every round: Int {
    every bolt in 0..@design.bolts {
      visits(@record, round, bolt)
        == if round == @round { visits_in(@order.done, bolt) } else { Int(0 <= round < @round) }
    }
  }
  // Each round was worked at its own force.
  claim every event in @record {
    if event is :worked(work) and work.step.purpose is :round(round) {
      round <= @round and work.step.force == @design.force_in(round)
    }
  }
  // Each step that was recorded had this ring's bolts, evenly spaced.
  claim every event in @record {
    if event is :worked(work) { pattern.is_spaced(work.step.turns, @design.bolts) }
  }
  // The count of quiet bolts is the one that the record gives.
  claim @quiet_bolts == quiet_run(@record, @design)
  // They go back no further than the first circuit, or the last nut that moved.
  claim if @round <= @design.forces.size { @quiet_bolts <= bolts_in(@order.done) }
  claim if @round < @design.forces.size { @quiet_bolts == 0 }
  claim every event in @record {
    (not has_moved_in(event, @round) or @quiet_bolts < bolts_in(@order.done))
      and (not has_moved_in(event, @round - 1)
        or @quiet_bolts < bolts_in(@order.done) + @design.bolts)
  }
  // ## The crew
  // The wrenches that are out or stood down are the ones that the record says.
  claim every wrench: Size {
    @out_wrenches.has(wrench)
      == (has_failed_since_good_check(@record, wrench) and not is_stood_down(@record, wrench))
  }
  claim every wrench: Size { @stood_down.has(wrench) == is_stood_down(@record, wrench) }
  // So is the wrench in each place, and the team has just the places that are filled.
  claim @holders.size == @design.wrenches
  claim every place, held in @holders { held == holder(@record, place) }
  claim every place: Size {
    @team.filled_places.has(place) == (place < @design.wrenches and @holders[place] is not none)
  }
  // A wrench has its own place unless it's stood down. Only one that was chosen has another's.
  claim every place, held in @holders { (held == place) == not @stood_down.has(place) }
  claim every place, held in @holders {
    if held is some(wrench) and wrench != place {
      @design.wrenches <= wrench < max_wrenches
        and has_stood_in(@record, wrench)
        and not @stood_down.has(wrench)
    }
  }
  // No wrench is in two places.
  claim every place, held in @holders {
    every other in 0..place { held is none or held != @holders[other] }
  }
  // No other ring's wrench has touched a bolt here without being chosen.
  claim every event in @record {
    if event is :worked(work) {
      every turn in work.step.turns {
        turn.wrench < @design.wrenches or has_stood_in(@record, turn.wrench)
      }
    }
  }
  // ## Rework
  // No rework names a bolt or a step that isn't there.
  claim every item in @reworks {
    item.bolt < @design.bolts and item.done < @design.steps_after(item.cause).size
  }
  // The rework that's waiting is exactly what the record says is owed.
  claim every item in @reworks {
    steps_owed(@record, @design, item.bolt, item.cause)
      == @design.steps_after(item.cause).size - item.done
  }
  claim every bolt: Size {
    every cause: Cause {
      steps_owed(@record, @design, bolt, cause) == 0
        or any item in @reworks { item.bolt == bolt and item.cause == cause }
    }
  }
  // Only the first bolt is partway through its steps.
  claim rework.is_orderly(@reworks)
  // A bolt that's left on the word of a wrench that's out or stood down is waiting to be redone.
  claim every wrench: Size {
    every bolt: Size {
      if is_uncovered(@record, wrench, bolt)
          and (@out_wrenches.has(wrench) or @stood_down.has(wrench)) {
        @reworks.has(rework.reopened(bolt))
      }
    }
  }
  // ## The force on each bolt
  // Each bolt holds the force of the last pass to visit it, or has a step to come that restores it.
  claim every bolt in 0..@design.bolts {
    force_held(@record, bolt) == force_due(@record, bolt) or any item in @reworks {
      item.bolt == bolt and has_tightening(@design.steps_after(item.cause), item.done)
    }
  }
  // That pass is the one under way if it has got there, and otherwise the one before.
  claim every bolt in 0..@design.bolts {
    if visits(@record, @round, bolt) > 0 {
      force_due(@record, bolt) == @design.force_in(@round)
    } else if @round > 0 {
      force_due(@record, bolt) == @design.force_in(@round - 1)
    } else {
      force_due(@record, bolt) is none and force_held(@record, bolt) is none
    }
  }

pub fn Job.new(take design: Design) -> Job {
  claim result.design == design and result.record.is_empty()

  team = Team(design.wrenches)
  holders = List.filled_by(design.wrenches, place => some(Size(place)))
  Job { order: Order(design.bolts, team), holders, team, design }
}

// ## The next step

// How many steps the round under way has, if the present crew does the rest of it.
pub fn Job.step_count(self) -> Int { @order.step_count(@team) }

// The whole crew waits while a wrench is out, until it passes a check or is stood down.
pub fn Job.next_step(self) -> Step? {
  claim (result is none) == (@is_settled() or not @held_up_by().is_empty() or @has_none_at_work())

  // Nothing is tightened beyond the force of the round that's under way, even in rework.
  claim if result?.force is some(force) { force <= @design.force_in(@round) }

  // Wrenches that work together are evenly spaced.
  claim if result is some(step) { pattern.is_spaced(step.turns, @design.bolts) }

  // A wrench that has failed is never put on a bolt.
  claim if result is some(step) {
    every turn in step.turns { not has_failed_since_good_check(@record, turn.wrench) }
  }

  // Nor is one that's stood down.
  claim if result is some(step) {
    every turn in step.turns { not is_stood_down(@record, turn.wrench) }
  }

  // Each turn goes to the wrench that has its place.
  claim if result is some(step) {
    every turn in step.turns { @holders.has(turn.wrench) }
  }

  claim if result is some(step) and step.purpose is :round(_) {
    step.turns.size == @order.next(@team).size and every i, planned in @order.next(@team) {
      step.turns[i].bolt == planned.bolt and step.turns[i].wrench == holder(@record, planned.wrench)
    }
  }

  // Rework is done from the front of the queue, by the designer's steps.
  claim if result is some(step) and @reworks.first() is some(item) { step == @rework_step(item) }

  // No pass or circuit goes on while any bolt is owed a step of rework.
  claim if result is some(step) and step.purpose is :round(_) {
    every bolt: Size {
      every cause: Cause { steps_owed(@record, @design, bolt, cause) == 0 }
    }
  }

  // By then each of them has been tightened again, to the force that it had reached.
  claim if result is some(step) and step.purpose is :round(_) {
    every bolt in 0..@design.bolts { force_held(@record, bolt) == force_due(@record, bolt) }
  }

  // No wrench is put on a bolt that's waiting to be replaced, except to fit the new one.
  claim if result is some(step) and step.force is not none {
    every turn in step.turns {
      steps_owed(@record, @design, turn.bolt, :replaced_bolt) == 0
        or (step.purpose is :rework(item)
          and item.bolt == turn.bolt
          and item.cause == :replaced_bolt)
    }
  }

  if @is_settled() or not @held_up_by().is_empty() or @has_none_at_work() { return none }
  if @reworks.first() is some(item) { return @rework_step(item) }
  turns = @staffed(@order.next(@team))
  Step { purpose: :round(@round), force: @design.force_in(@round), turns }
}

// A bolt that no pass has reached stays hand tight, so that it isn't tightened out of turn. A
// neighbor that's itself waiting to be replaced isn't fit to be tightened. That may change
// as the queue is worked, so this is right only for the next step. See forecast.stet for the rest.
fn Job.rework_step(self, item: Rework) -> Step {
  require item.bolt < @design.bolts and item.done < @design.steps_after(item.cause).size
  require not @has_none_at_work()
  claim if item.cause == :faulty_wrench { result.turns.all(turn => turn.bolt == item.bolt) }

  spec wanted = @design.steps_after(item.cause)[item.done]
  spec target = match wanted.action {
    :by_hand | :tighten => item.bolt
    :tighten_previous => if item.bolt == 0 { @design.bolts - 1 } else { item.bolt - 1 }
    :tighten_next => if item.bolt == @design.bolts - 1 { 0 } else { item.bolt + 1 }
  }

  claim result.purpose == :rework(item) and result.turns.size == 1
  claim result.turns[0].bolt == target

  // It goes to whoever has the bolt's place in the design, or else the first place that isn't
  // empty.
  claim result.turns[0].wrench
    == (holder(@record, arc_of(result.turns[0].bolt, @design.bolts, @design.wrenches))
      else @wrench_in(@team.filled_places[0]))

  claim if wanted.action != :by_hand
      and (target == item.bolt or not @reworks.has(Rework { bolt: target, cause: :replaced_bolt }))
      and force_due(@record, target) is some(due) {
    result.force == share_of(due, wanted.percent)
  } else {
    result.force is none
  }

  planned = @design.steps_after(item.cause)[item.done]
  bolt = (item.bolt + planned.action.shift).floor_mod(@design.bolts)
  is_unfit = bolt != item.bolt and @reworks.has(Rework { bolt, cause: :replaced_bolt })
  reached = if planned.action == :by_hand or is_unfit { none } else { @force_reached(bolt) }
  place = arc_of(bolt, @design.bolts, @design.wrenches)
  wrench = @wrench_in(if @team.filled_places.has(place) { place } else { @team.filled_places[0] })
  Step {
    purpose: :rework(item),
    force: reached.map(force => share_of(force, planned.percent)),
    turns: [Turn { wrench, bolt }],
  }
}

pub fn Job.is_visited_this_round(self, bolt: Int) -> Bool {
  @order.done.any(turns => turns.any(turn => turn.bolt == bolt))
}

// The force of the last pass that visited the bolt.
pub fn Job.force_reached(self, bolt: Int) -> Force? {
  claim if 0 <= bolt < @design.bolts { result == force_due(@record, bolt) }

  if @is_visited_this_round(bolt) { return @design.force_in(@round) }
  if @round == 0 { return none }
  @design.force_in(@round - 1)
}

// ## The end of the work

// Whether the tightening is over.
pub fn Job.is_settled(self) -> Bool {
  // It's over only after a whole circuit, at the last force, in which no nut moved.
  claim if result {
    @round > @design.forces.size
      and every bolt in 0..@design.bolts { visits(@record, @round - 1, bolt) == 1 }
      and every event in @record { not has_moved_in(event, @round - 1) }
  }

  // A circuit with rework in it doesn't count, and one that's quiet is never repeated.
  claim result
    == (@reworks.is_empty()
      and @order.done.is_empty()
      and quiet_run(@record, @design) >= @design.bolts)

  // Every bolt holds the last force, and each one that was reopened has had all of its steps.
  claim if result {
    every bolt in 0..@design.bolts { force_held(@record, bolt) == @design.forces.last() }
  }

  claim if result {
    every bolt: Size {
      every cause: Cause { steps_owed(@record, @design, bolt, cause) == 0 }
    }
  }

  @reworks.is_empty() and @order.done.is_empty() and @quiet_bolts >= @design.bolts
}

// Whether the ring can be signed off.
pub fn Job.is_finished(self) -> Bool {
  // No bolt is left on the word of a wrench that hasn't passed a check since, even if it was a
  // stand-in and has left.
  claim result
    == (@is_settled() and every wrench: Size {
      is_stood_down(@record, wrench)
        or every bolt: Size { not is_touched_since_good_check(@record, wrench, bolt) }
    })

  // Whether or not a wrench is stood down, each bolt that it touched is covered by a good check,
  // redone or replaced.
  claim if result {
    every wrench: Size {
      every bolt: Size { not is_uncovered(@record, wrench, bolt) }
    }
  }

  @is_settled() and @unchecked_wrenches().is_empty()
}
