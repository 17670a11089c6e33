// Which events a job accepts, and what each does to it.
part of job

// The next step can be recorded, and so can a replacement or a check at any time. A wrench can be
// stood down unless it owes a check, and can stand in only where a place is empty.
pub spec fn Job.accepts(self, event: Event) -> Bool {
  match event {
    :worked(work) => @next_step() == work.step and every bolt in work.moved {
      any turn in work.step.turns { turn.bolt == bolt }
    }
    :replaced(bolt) => bolt < @design.bolts
    :checked(_) => true
    :stood_down(it) => not owes_check(@record, it.wrench)
    :stood_in(it) =>
      it.place < @design.wrenches and holder(@record, it.place) is none and @can_borrow(it.wrench)
  }
}

// Adds an event to the record, or refuses it and changes nothing.
pub fn Job.add(edit self, event: Event) {
  claim if succeeds { @record == old @record + [event] } else { identical(self, old self) }
  claim @design == old @design
  claim succeeds == (old self).accepts(event)

  // A failed check starts the rework of exactly the bolts that the wrench has touched since its
  // last good check, and a good check changes no rework at all.
  claim if succeeds and event is :checked(check) {
    every item: Rework {
      is_at_stake = is_touched_since_good_check(old @record, check.wrench, item.bolt)
      if is_at_stake and not check.passed and item.cause == :faulty_wrench {
        @reworks.has(item) == (item.done == 0)
      } else {
        @reworks.has(item) == (old @reworks).has(item)
      }
    }
  }

  // A change of crew leaves the order of a round that has begun, and drops no rework.
  claim if event is not :worked(_) and not (old @order).done.is_empty() { @order == old @order }
  claim if event is :stood_down(_) | :stood_in(_) { @reworks == old @reworks }

  // A new bolt starts its own rework, and leaves every other bolt's as it was.
  claim if succeeds and event is :replaced(bolt) {
    every item: Rework {
      if item.bolt == bolt {
        @reworks.has(item) == (item.cause == :replaced_bolt and item.done == 0)
      } else {
        @reworks.has(item) == (old @reworks).has(item)
      }
    }
  }

  match event {
    :worked(work) => @add_work(work)
    :replaced(bolt) => @add_replacement(bolt)
    :checked(check) => @add_check(check)
    :stood_down(it) => @add_stand_down(it)
    :stood_in(it) => @add_stand_in(it)
  }
}

// Work names the step that was on the screen, so a screen that's out of date can't skip a step.
fn Job.add_work(edit self, work: Work) {
  claim if succeeds { (old self).next_step() == work.step }

  // Rework leaves the queue only by being done, a step at a time.
  claim if succeeds and (old @reworks).first() is some(item) {
    if item.done + 1 == @design.steps_after(item.cause).size {
      @reworks == (old @reworks)[1..]
    } else {
      @reworks == (old @reworks).with_item_at(0, Rework { ..item, done: item.done + 1 })
    }
  }

  if @next_step() != work.step { fail Refusal.not_the_next_step }
  if not work.moved.all(bolt => work.step.turns.any(turn => turn.bolt == bolt)) {
    fail Refusal.not_in_this_step
  }

  @record.push(:worked(work))
  if edit @reworks.first() is some(item) {
    @quiet_bolts = 0
    item.done += 1
    if item.done == @design.steps_after(item.cause).size { _ = @reworks.remove(0) }
    return
  }

  prove every bolt: Int {
    turns_on(work.step.turns, bolt) == turns_on((old self).order.next(@team), bolt)
  }

  is_quiet = @design.is_circuit(@round) and work.moved.is_empty()
  @quiet_bolts = if is_quiet { @quiet_bolts + work.step.turns.size } else { 0 }
  @order.advance(@team)
  prove every bolt in 0..@design.bolts {
    visits(@record, @round, bolt) == visits_in(@order.done, bolt)
  }

  prove every round: Int {
    every bolt in 0..@design.bolts {
      round == @round or visits(@record, round, bolt) == visits(old @record, round, bolt)
    }
  }

  prove if @order.ahead.is_empty() {
    every bolt in 0..@design.bolts { visits(@record, @round, bolt) == 1 }
  }

  if @order.ahead.is_empty() { (@round, @order) = (@round + 1, Order(@design.bolts, @team)) }
}

fn Job.add_replacement(edit self, bolt: Size) {
  claim succeeds == (bolt < @design.bolts)

  if bolt >= @design.bolts { fail Refusal.no_such_bolt }
  @record.push(:replaced(bolt))
  rework.replace_bolt(edit @reworks, bolt)
}

fn Job.add_check(edit self, check: Check) {
  claim if check.passed { @reworks == old @reworks }

  @out_wrenches.retain(wrench => wrench != check.wrench)
  if check.passed {
    @stood_down.retain(wrench => wrench != check.wrench)
    if check.wrench < @design.wrenches and @holders[check.wrench] != check.wrench {
      @holders[check.wrench] = check.wrench
      @team.set_filled(check.wrench, true)
      @order.replan(@team)
    }
  } else {
    if not @stood_down.has(check.wrench) { @out_wrenches.push(check.wrench) }
    rework.reopen(edit @reworks, at_stake(@record, check.wrench))
  }

  prove has_tightening(@design.steps_after(:faulty_wrench), 0)
  @record.push(:checked(check))
  prove every bolt in 0..@design.bolts { force_due(@record, bolt) == force_due(old @record, bolt) }
  prove every bolt in 0..@design.bolts {
    force_held(@record, bolt) == force_held(old @record, bolt)
      or @reworks.has(rework.reopened(bolt))
  }
}

fn Job.add_stand_down(edit self, it: StandDown) {
  claim succeeds == not (old self).owes_check(it.wrench)

  if @owes_check(it.wrench) { fail Refusal.needs_check }
  @out_wrenches.retain(wrench => wrench != it.wrench)
  @stood_down.push(it.wrench)
  if @holders.find(it.wrench) is some(place) {
    @holders[place] = none
    @team.set_filled(place, false)
    @order.replan(@team)
  }

  @record.push(:stood_down(it))
}

fn Job.add_stand_in(edit self, it: StandIn) {
  claim succeeds == (old self).accepts(:stood_in(it))

  if it.place >= @design.wrenches or @holders[it.place] is not none { fail Refusal.no_empty_place }
  if not @can_borrow(it.wrench) { fail Refusal.not_idle }
  @holders[it.place] = it.wrench
  @team.set_filled(it.place, true)
  @order.replan(@team)
  @record.push(:stood_in(it))
}
