// Which wrench has each of a ring's places, and which bolts wait on each one's check.
part of job

// ## Places

// The wrench that has the place, or its own if it's empty.
pub fn Job.wrench_in(self, place: Size) -> Size {
  require place < @design.wrenches
  claim result == (holder(@record, place) else place)

  @holders[place] else place
}

// Gives each of an order's turns to the wrench that has its place.
pub fn Job.staffed(self, turns: [Turn]) -> List<Turn> {
  require every turn in turns { turn.wrench < @design.wrenches }
  claim every bolt: Int { turns_on(result, bolt) == turns_on(turns, bolt) }

  turns.map(turn => Turn { ..turn, wrench: @wrench_in(turn.wrench) })
}

// The wrenches that have a place, in the order of their places.
pub fn Job.at_work(self) -> List<Size> {
  claim every wrench: Size { result.has(wrench) == @holders.has(wrench) }

  @holders.filter_map(held => held)
}

pub fn Job.has_none_at_work(self) -> Bool {
  claim result == every place in 0..@design.wrenches { holder(@record, place) is none }

  @team.filled_places.is_empty()
}

// The wrench's own place, if it has one on this ring and nobody is in it.
pub fn Job.empty_place_of(self, wrench: Size) -> Size? {
  if wrench < @design.wrenches and @holders[wrench] is none { wrench } else { none }
}

// The wrenches that are out and have a place here.
pub fn Job.held_up_by(self) -> List<Size> {
  claim every wrench: Size {
    result.has(wrench) == (@holders.has(wrench) and has_failed_since_good_check(@record, wrench))
  }

  @out_wrenches.filter(wrench => @holders.has(wrench))
}

// Whether the wrench could fill an empty place, if another ring has it to lend.
pub fn Job.can_borrow(self, wrench: Size) -> Bool {
  claim result
    == (@design.wrenches <= wrench < max_wrenches
      and not has_failed_since_good_check(@record, wrench)
      and not is_stood_down(@record, wrench)
      and every place in 0..@design.wrenches { holder(@record, place) != wrench })

  @design.wrenches <= wrench < max_wrenches
    and not @out_wrenches.has(wrench)
    and not @stood_down.has(wrench)
    and not @holders.has(wrench)
}

// ## Checks

pub fn Job.unchecked_wrenches(self) -> List<Size> {
  claim every wrench: Size {
    result.has(wrench)
      == (not is_stood_down(@record, wrench)
        and any bolt: Size { is_touched_since_good_check(@record, wrench, bolt) })
  }

  var unchecked = List<Size>()
  for wrench in 0..max_wrenches {
    if @waiting_on(wrench).first() is some(bolt) {
      // One bolt is enough to show that the wrench is unchecked.
      prove is_touched_since_good_check(@record, wrench, bolt)
      unchecked.push(wrench)
    }
  }

  unchecked
}

// The bolts that wait on the wrench's next check.
pub fn Job.waiting_on(self, wrench: Size) -> List<Size> {
  claim every bolt: Size {
    result.has(bolt)
      == (not is_stood_down(@record, wrench) and is_touched_since_good_check(@record, wrench, bolt))
  }

  if @stood_down.has(wrench) { [] } else { at_stake(@record, wrench) }
}

// Whether the wrench has to be checked before it can be stood down. One that's out has already had
// its bolts reopened.
pub fn Job.owes_check(self, wrench: Size) -> Bool {
  claim result == owes_check(@record, wrench)

  not @out_wrenches.has(wrench) and not @waiting_on(wrench).is_empty()
}
