// The work on one ring: what has been done, and what the crew has to do next.
import ./design { Cause, Design, Force, has_tightening, share_of }
import ./order { Order, Team, bolts_in, visits_in }
import ./pattern { Turn, arc_of, max_wrenches, turns_on }
import ./record {
  Check, Event, Rework, StandDown, StandIn, Step, Work, at_stake, force_due, force_held,
  has_failed_since_good_check, has_moved_in, has_stood_in, holder, is_stood_down,
  is_touched_since_good_check, is_uncovered, owes_check, quiet_run, steps_owed, visits,
}
import ./rework

pub type Refusal =
  | not_the_next_step
  | not_in_this_step
  | no_such_bolt
  | needs_check
  | no_empty_place
  | not_idle

pub type Job {
  pub readonly design: Design,
  // This has the checks and stand-downs of other rings' wrenches too, since one may be borrowed.
  pub readonly record: List<Event> = [],
  // The pass or circuit that's under way, and its steps.
  pub readonly round: Size = 0,
  pub readonly order: Order,
  // How many bolts have been tried in final circuits since a nut last moved, or was reworked.
  quiet_bolts: Size = 0,
  // These come before any more of the round.
  pub readonly reworks: List<Rework> = [],
  // A wrench is out once it has failed a check, until it passes one or is stood down.
  pub readonly out_wrenches: List<Size> = [],
  pub readonly stood_down: List<Size> = [],
  // Who has each place: its own wrench, a stand-in, or nobody.
  pub readonly holders: List<Size?>,
  // The places that somebody has.
  pub readonly team: Team,
}
  claim @order.bolts == @design.bolts and @order.planned.place_count == @design.wrenches
  claim @team.place_count == @design.wrenches and not @order.ahead.is_empty()
  // Each earlier round visited every bolt exactly once, and no later round has visited any.
  claim every round: Int {
    every bolt in 0..@design.bolts {
      visits(@record, round, bolt)
        == if round == @round { visits_in(@order.done, bolt) } else { Int(0 <= round < @round) }
    }
  }
  claim @quiet_bolts == quiet_run(@record, @design)
  // The quiet bolts go back no further than the first circuit, or the last nut that moved.
  claim if @round <= @design.forces.size { @quiet_bolts <= bolts_in(@order.done) }
  claim if @round < @design.forces.size { @quiet_bolts == 0 }
  claim every event in @record {
    (not has_moved_in(event, @round) or @quiet_bolts < bolts_in(@order.done))
      and (not has_moved_in(event, @round - 1)
        or @quiet_bolts < bolts_in(@order.done) + @design.bolts)
  }
  // Each round was worked at its own force.
  claim every event in @record {
    if event is :worked(work) and work.step.purpose is :round(round) {
      round <= @round and work.step.force == @design.force_in(round)
    }
  }
  // The wrenches that are out, stood down or at work are the ones that the record says.
  claim every wrench: Size {
    @out_wrenches.has(wrench)
      == (has_failed_since_good_check(@record, wrench) and not is_stood_down(@record, wrench))
  }
  claim every wrench: Size { @stood_down.has(wrench) == is_stood_down(@record, wrench) }
  claim @holders.size == @design.wrenches
  claim every place, held in @holders { held == holder(@record, place) }
  claim every place: Size {
    @team.filled_places.has(place) == (place < @design.wrenches and @holders[place] is not none)
  }
  // A wrench has its own place unless it's stood down. Only one that was chosen has another's.
  claim every place, held in @holders { (held == place) == not @stood_down.has(place) }
  claim every place, held in @holders {
    if held is some(wrench) and wrench != place {
      @design.wrenches <= wrench < max_wrenches
        and has_stood_in(@record, wrench)
        and not @stood_down.has(wrench)
    }
  }
  // No wrench is in two places.
  claim every place, held in @holders {
    every other in 0..place { held is none or held != @holders[other] }
  }
  // A bolt that's left on the word of a wrench that's out or stood down is waiting to be redone.
  claim every wrench: Size {
    every bolt: Size {
      if is_uncovered(@record, wrench, bolt)
          and (@out_wrenches.has(wrench) or @stood_down.has(wrench)) {
        @reworks.has(rework.reopened(bolt))
      }
    }
  }
  // The rework that's waiting is exactly what the record says is owed.
  claim every item in @reworks {
    steps_owed(@record, @design, item.bolt, item.cause)
      == @design.steps_after(item.cause).size - item.done
  }
  claim every bolt: Size {
    every cause: Cause {
      steps_owed(@record, @design, bolt, cause) == 0
        or any item in @reworks { item.bolt == bolt and item.cause == cause }
    }
  }
  claim rework.is_orderly(@reworks)
  // Each bolt holds the force of the last pass to visit it, or has a step to come that restores it.
  claim every bolt in 0..@design.bolts {
    force_held(@record, bolt) == force_due(@record, bolt) or any item in @reworks {
      item.bolt == bolt and has_tightening(@design.steps_after(item.cause), item.done)
    }
  }
  // That pass is the one under way if it has got there, and otherwise the one before.
  claim every bolt in 0..@design.bolts {
    if visits(@record, @round, bolt) > 0 {
      force_due(@record, bolt) == @design.force_in(@round)
    } else if @round > 0 {
      force_due(@record, bolt) == @design.force_in(@round - 1)
    } else {
      force_due(@record, bolt) is none and force_held(@record, bolt) is none
    }
  }
  // No rework names a bolt or a step that isn't there.
  claim every item in @reworks {
    item.bolt < @design.bolts and item.done < @design.steps_after(item.cause).size
  }
  // Each step that was recorded had this ring's bolts, evenly spaced.
  claim every event in @record {
    if event is :worked(work) { pattern.is_spaced(work.step.turns, @design.bolts) }
  }
  // No other ring's wrench has touched a bolt here without being chosen.
  claim every event in @record {
    if event is :worked(work) {
      every turn in work.step.turns {
        turn.wrench < @design.wrenches or has_stood_in(@record, turn.wrench)
      }
    }
  }
  // The record only grows, and its design never changes.
  claim every method { @record.starts_with(old @record) and @design == old @design }

pub fn Job.new(take design: Design) -> Job {
  claim result.design == design and result.record.is_empty()

  team = Team(design.wrenches)
  holders = List.filled_by(design.wrenches, place => some(Size(place)))
  Job { order: Order(design.bolts, team), holders, team, design }
}

// The wrench that has the place, or its own if it's empty.
pub fn Job.wrench_in(self, place: Size) -> Size {
  require place < @design.wrenches
  claim result == (holder(@record, place) else place)

  @holders[place] else place
}

// Gives each of an order's turns to the wrench that has its place.
pub fn Job.staffed(self, turns: [Turn]) -> List<Turn> {
  require every turn in turns { turn.wrench < @design.wrenches }
  claim every bolt: Int { turns_on(result, bolt) == turns_on(turns, bolt) }

  turns.map(turn => Turn { ..turn, wrench: @wrench_in(turn.wrench) })
}

// The wrenches that have a place, in the order of their places.
pub fn Job.at_work(self) -> List<Size> {
  claim every wrench: Size { result.has(wrench) == @holders.has(wrench) }

  @holders.filter_map(held => held)
}

pub fn Job.has_none_at_work(self) -> Bool { @team.filled_places.is_empty() }

// The wrench's own place, if it has one on this ring and nobody is in it.
pub fn Job.empty_place_of(self, wrench: Size) -> Size? {
  if wrench < @design.wrenches and @holders[wrench] is none { wrench } else { none }
}

// The wrenches that are out and have a place here.
pub fn Job.held_up_by(self) -> List<Size> {
  claim every wrench: Size {
    result.has(wrench) == (@holders.has(wrench) and has_failed_since_good_check(@record, wrench))
  }

  @out_wrenches.filter(wrench => @holders.has(wrench))
}

// Whether the wrench could fill an empty place, if another ring has it to lend.
pub fn Job.can_borrow(self, wrench: Size) -> Bool {
  claim result
    == (@design.wrenches <= wrench < max_wrenches
      and not has_failed_since_good_check(@record, wrench)
      and not is_stood_down(@record, wrench)
      and every place in 0..@design.wrenches { holder(@record, place) != wrench })

  @design.wrenches <= wrench < max_wrenches
    and not @out_wrenches.has(wrench)
    and not @stood_down.has(wrench)
    and not @holders.has(wrench)
}

// Whether the tightening is over.
pub fn Job.is_settled(self) -> Bool {
  // It's over only after a whole circuit, at the last force, in which no nut moved.
  claim if result {
    @round > @design.forces.size
      and every bolt in 0..@design.bolts { visits(@record, @round - 1, bolt) == 1 }
      and every event in @record { not has_moved_in(event, @round - 1) }
  }

  // A circuit with rework in it doesn't count, and one that's quiet is never repeated.
  claim result
    == (@reworks.is_empty()
      and @order.done.is_empty()
      and quiet_run(@record, @design) >= @design.bolts)

  // Every bolt holds the last force, and each one that was reopened has had all of its steps.
  claim if result {
    every bolt in 0..@design.bolts { force_held(@record, bolt) == @design.forces.last() }
  }

  claim if result {
    every bolt: Size {
      every cause: Cause { steps_owed(@record, @design, bolt, cause) == 0 }
    }
  }

  @reworks.is_empty() and @order.done.is_empty() and @quiet_bolts >= @design.bolts
}

// Whether the ring can be signed off.
pub fn Job.is_finished(self) -> Bool {
  // No bolt is left on the word of a wrench that hasn't passed a check since, even if it was a
  // stand-in and has left.
  claim result
    == (@is_settled() and every wrench: Size {
      is_stood_down(@record, wrench)
        or every bolt: Size { not is_touched_since_good_check(@record, wrench, bolt) }
    })

  // Whether or not a wrench is stood down, each bolt that it touched is covered by a good check,
  // redone or replaced.
  claim if result {
    every wrench: Size {
      every bolt: Size { not is_uncovered(@record, wrench, bolt) }
    }
  }

  @is_settled() and @unchecked_wrenches().is_empty()
}

pub fn Job.unchecked_wrenches(self) -> List<Size> {
  claim every wrench: Size {
    result.has(wrench)
      == (not is_stood_down(@record, wrench)
        and any bolt: Size { is_touched_since_good_check(@record, wrench, bolt) })
  }

  var unchecked = List<Size>()
  for wrench in 0..max_wrenches {
    if @waiting_on(wrench).first() is some(bolt) {
      // One bolt is enough to show that the wrench is unchecked.
      prove is_touched_since_good_check(@record, wrench, bolt)
      unchecked.push(wrench)
    }
  }

  unchecked
}

// The bolts that wait on the wrench's next check.
pub fn Job.waiting_on(self, wrench: Size) -> List<Size> {
  claim every bolt: Size {
    result.has(bolt)
      == (not is_stood_down(@record, wrench) and is_touched_since_good_check(@record, wrench, bolt))
  }

  if @stood_down.has(wrench) { [] } else { at_stake(@record, wrench) }
}

// Whether the wrench has to be checked before it can be stood down. One that's out has already had
// its bolts reopened.
pub fn Job.owes_check(self, wrench: Size) -> Bool {
  claim result == owes_check(@record, wrench)

  not @out_wrenches.has(wrench) and not @waiting_on(wrench).is_empty()
}

// How many steps the round under way has, if the present crew does the rest of it.
pub fn Job.step_count(self) -> Int { @order.step_count(@team) }

// The whole crew waits while a wrench is out, until it passes a check or is stood down.
pub fn Job.next_step(self) -> Step? {
  claim (result is none) == (@is_settled() or not @held_up_by().is_empty() or @has_none_at_work())
  claim if result is some(step) {
    // A wrench that has failed is never put on a bolt.
    every turn in step.turns { not has_failed_since_good_check(@record, turn.wrench) }
  }

  // Nor is one that's stood down.
  claim if result is some(step) {
    every turn in step.turns { not is_stood_down(@record, turn.wrench) }
  }

  // Nothing is tightened beyond the force of the round that's under way, even in rework.
  claim if result?.force is some(force) { force <= @design.force_in(@round) }

  // No pass or circuit goes on while any bolt is owed a step of rework.
  claim if result is some(step) and step.purpose is :round(_) {
    every bolt: Size {
      every cause: Cause { steps_owed(@record, @design, bolt, cause) == 0 }
    }
  }

  // By then each of them has been tightened again, to the force that it had reached.
  claim if result is some(step) and step.purpose is :round(_) {
    every bolt in 0..@design.bolts { force_held(@record, bolt) == force_due(@record, bolt) }
  }

  // No wrench is put on a bolt that's waiting to be replaced, except to fit the new one.
  claim if result is some(step) and step.force is not none {
    every turn in step.turns {
      steps_owed(@record, @design, turn.bolt, :replaced_bolt) == 0
        or (step.purpose is :rework(item)
          and item.bolt == turn.bolt
          and item.cause == :replaced_bolt)
    }
  }

  // Rework is done from the front of the queue, by the designer's steps.
  claim if result is some(step) and @reworks.first() is some(item) { step == @rework_step(item) }

  // Wrenches that work together are evenly spaced.
  claim if result is some(step) { pattern.is_spaced(step.turns, @design.bolts) }

  // Each turn goes to the wrench that has its place.
  claim if result is some(step) {
    every turn in step.turns { @holders.has(turn.wrench) }
  }

  claim if result is some(step) and step.purpose is :round(_) {
    step.turns.size == @order.next(@team).size and every i, planned in @order.next(@team) {
      step.turns[i].bolt == planned.bolt and step.turns[i].wrench == holder(@record, planned.wrench)
    }
  }

  if @is_settled() or not @held_up_by().is_empty() or @has_none_at_work() { return none }
  if @reworks.first() is some(item) { return @rework_step(item) }
  turns = @staffed(@order.next(@team))
  Step { purpose: :round(@round), force: @design.force_in(@round), turns }
}

// A bolt that no pass has reached stays hand tight, so that it isn't tightened out of turn. A
// neighbor that's itself waiting to be replaced isn't fit to be tightened. That may change
// as the queue is worked, so this is right only for the next step. See forecast.stet for the rest.
fn Job.rework_step(self, item: Rework) -> Step {
  require item.bolt < @design.bolts and item.done < @design.steps_after(item.cause).size
  require not @has_none_at_work()
  claim if item.cause == :faulty_wrench { result.turns.all(turn => turn.bolt == item.bolt) }

  spec wanted = @design.steps_after(item.cause)[item.done]
  spec target = match wanted.action {
    :by_hand | :tighten => item.bolt
    :tighten_previous => if item.bolt == 0 { @design.bolts - 1 } else { item.bolt - 1 }
    :tighten_next => if item.bolt == @design.bolts - 1 { 0 } else { item.bolt + 1 }
  }

  claim result.purpose == :rework(item) and result.turns.size == 1
  claim result.turns[0].bolt == target

  // It goes to whoever has the bolt's place in the design, or else the first place that isn't
  // empty.
  claim result.turns[0].wrench
    == (holder(@record, arc_of(result.turns[0].bolt, @design.bolts, @design.wrenches))
      else @wrench_in(@team.filled_places[0]))

  claim if wanted.action != :by_hand
      and (target == item.bolt or not @reworks.has(Rework { bolt: target, cause: :replaced_bolt }))
      and force_due(@record, target) is some(due) {
    result.force == share_of(due, wanted.percent)
  } else {
    result.force is none
  }

  planned = @design.steps_after(item.cause)[item.done]
  bolt = (item.bolt + planned.action.shift).floor_mod(@design.bolts)
  is_unfit = bolt != item.bolt and @reworks.has(Rework { bolt, cause: :replaced_bolt })
  reached = if planned.action == :by_hand or is_unfit { none } else { @force_reached(bolt) }
  place = arc_of(bolt, @design.bolts, @design.wrenches)
  wrench = @wrench_in(if @team.filled_places.has(place) { place } else { @team.filled_places[0] })
  Step {
    purpose: :rework(item),
    force: reached.map(force => share_of(force, planned.percent)),
    turns: [Turn { wrench, bolt }],
  }
}

pub fn Job.is_visited_this_round(self, bolt: Int) -> Bool {
  @order.done.any(turns => turns.any(turn => turn.bolt == bolt))
}

// The force of the last pass that visited the bolt.
pub fn Job.force_reached(self, bolt: Int) -> Force? {
  claim if 0 <= bolt < @design.bolts { result == force_due(@record, bolt) }

  if @is_visited_this_round(bolt) { return @design.force_in(@round) }
  if @round == 0 { return none }
  @design.force_in(@round - 1)
}

// The next step can be recorded, and so can a replacement or a check at any time. A wrench can be
// stood down unless it owes a check, and can stand in only where a place is empty.
pub spec fn Job.accepts(self, event: Event) -> Bool {
  match event {
    :worked(work) => @next_step() == work.step and every bolt in work.moved {
      any turn in work.step.turns { turn.bolt == bolt }
    }
    :replaced(bolt) => bolt < @design.bolts
    :checked(_) => true
    :stood_down(it) => not owes_check(@record, it.wrench)
    :stood_in(it) =>
      it.place < @design.wrenches and holder(@record, it.place) is none and @can_borrow(it.wrench)
  }
}

// Adds an event to the record, or refuses it and changes nothing.
pub fn Job.add(edit self, event: Event) {
  claim if succeeds { @record == old @record + [event] } else { identical(self, old self) }
  claim @design == old @design
  claim succeeds == (old self).accepts(event)

  // A failed check starts the rework of exactly the bolts that the wrench has touched since its
  // last good check, and a good check changes no rework at all.
  claim if succeeds and event is :checked(check) {
    every item: Rework {
      is_at_stake = is_touched_since_good_check(old @record, check.wrench, item.bolt)
      if is_at_stake and not check.passed and item.cause == :faulty_wrench {
        @reworks.has(item) == (item.done == 0)
      } else {
        @reworks.has(item) == (old @reworks).has(item)
      }
    }
  }

  // A change of crew leaves the order of a round that has begun, and drops no rework.
  claim if event is not :worked(_) and not (old @order).done.is_empty() { @order == old @order }
  claim if event is :stood_down(_) | :stood_in(_) { @reworks == old @reworks }

  // A new bolt starts its own rework, and leaves every other bolt's as it was.
  claim if succeeds and event is :replaced(bolt) {
    every item: Rework {
      if item.bolt == bolt {
        @reworks.has(item) == (item.cause == :replaced_bolt and item.done == 0)
      } else {
        @reworks.has(item) == (old @reworks).has(item)
      }
    }
  }

  match event {
    :worked(work) => @add_work(work)
    :replaced(bolt) => @add_replacement(bolt)
    :checked(check) => @add_check(check)
    :stood_down(it) => @add_stand_down(it)
    :stood_in(it) => @add_stand_in(it)
  }
}

// Work names the step that was on the screen, so a screen that's out of date can't skip a step.
fn Job.add_work(edit self, work: Work) {
  claim if succeeds { (old self).next_step() == work.step }

  // Rework leaves the queue only by being done, a step at a time.
  claim if succeeds and (old @reworks).first() is some(item) {
    if item.done + 1 == @design.steps_after(item.cause).size {
      @reworks == (old @reworks)[1..]
    } else {
      @reworks == (old @reworks).with_item_at(0, Rework { ..item, done: item.done + 1 })
    }
  }

  if @next_step() != work.step { fail Refusal.not_the_next_step }
  if not work.moved.all(bolt => work.step.turns.any(turn => turn.bolt == bolt)) {
    fail Refusal.not_in_this_step
  }

  @record.push(:worked(work))
  if edit @reworks.first() is some(item) {
    @quiet_bolts = 0
    item.done += 1
    if item.done == @design.steps_after(item.cause).size { _ = @reworks.remove(0) }
    return
  }

  prove every bolt: Int {
    turns_on(work.step.turns, bolt) == turns_on((old self).order.next(@team), bolt)
  }

  is_quiet = @design.is_circuit(@round) and work.moved.is_empty()
  @quiet_bolts = if is_quiet { @quiet_bolts + work.step.turns.size } else { 0 }
  @order.advance(@team)
  prove every bolt in 0..@design.bolts {
    visits(@record, @round, bolt) == visits_in(@order.done, bolt)
  }

  prove every round: Int {
    every bolt in 0..@design.bolts {
      round == @round or visits(@record, round, bolt) == visits(old @record, round, bolt)
    }
  }

  prove if @order.ahead.is_empty() {
    every bolt in 0..@design.bolts { visits(@record, @round, bolt) == 1 }
  }

  if @order.ahead.is_empty() { (@round, @order) = (@round + 1, Order(@design.bolts, @team)) }
}

fn Job.add_replacement(edit self, bolt: Size) {
  claim succeeds == (bolt < @design.bolts)

  if bolt >= @design.bolts { fail Refusal.no_such_bolt }
  @record.push(:replaced(bolt))
  rework.replace_bolt(edit @reworks, bolt)
}

fn Job.add_check(edit self, check: Check) {
  claim if check.passed { @reworks == old @reworks }

  @out_wrenches.retain(wrench => wrench != check.wrench)
  if check.passed {
    @stood_down.retain(wrench => wrench != check.wrench)
    if check.wrench < @design.wrenches and @holders[check.wrench] != check.wrench {
      @holders[check.wrench] = check.wrench
      @team.set_filled(check.wrench, true)
      @order.replan(@team)
    }
  } else {
    if not @stood_down.has(check.wrench) { @out_wrenches.push(check.wrench) }
    rework.reopen(edit @reworks, at_stake(@record, check.wrench))
  }

  prove has_tightening(@design.steps_after(:faulty_wrench), 0)
  @record.push(:checked(check))
  prove every bolt in 0..@design.bolts { force_due(@record, bolt) == force_due(old @record, bolt) }
  prove every bolt in 0..@design.bolts {
    force_held(@record, bolt) == force_held(old @record, bolt)
      or @reworks.has(rework.reopened(bolt))
  }
}

fn Job.add_stand_down(edit self, it: StandDown) {
  claim succeeds == not (old self).owes_check(it.wrench)

  if @owes_check(it.wrench) { fail Refusal.needs_check }
  @out_wrenches.retain(wrench => wrench != it.wrench)
  @stood_down.push(it.wrench)
  if @holders.find(it.wrench) is some(place) {
    @holders[place] = none
    @team.set_filled(place, false)
    @order.replan(@team)
  }

  @record.push(:stood_down(it))
}

fn Job.add_stand_in(edit self, it: StandIn) {
  claim succeeds == (old self).accepts(:stood_in(it))

  if it.place >= @design.wrenches or @holders[it.place] is not none { fail Refusal.no_empty_place }
  if not @can_borrow(it.wrench) { fail Refusal.not_idle }
  @holders[it.place] = it.wrench
  @team.set_filled(it.place, true)
  @order.replan(@team)
  @record.push(:stood_in(it))
}
