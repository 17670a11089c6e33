// The record of a ring is a list of events, and all else is worked out from that. The spec
// functions here read a record directly, so that a job's claims are about what was really done.
import json { Json }
import ./design { Cause, Design, Force }
import ./pattern { Turn, turns_on }

// A bolt that has been reopened, and how many of the designer's steps for it are done.
pub data Rework { bolt: Size, cause: Cause, done: Size = 0 }

pub type Purpose = round(Size) | rework(Rework)

// One thing for the crew to do. A step with no force is done by hand, so no wrench touches it.
pub data Step { purpose: Purpose, force: Force?, turns: List<Turn> }

// `moved` lists the bolts whose nuts turned in a final circuit.
pub data Work { step: Step, moved: List<Size> = [] }

pub data Check { wrench: Size, passed: Bool, note: Text = "" }

pub data StandDown { wrench: Size, note: Text = "" }

// A ring has a place for each wrench of its design, and the place has that wrench's number.
pub data StandIn { wrench: Size, place: Size }

pub type Event =
  | worked(Work)
  | replaced(bolt: Size)
  | checked(Check)
  | stood_down(StandDown)
  | stood_in(StandIn)

pub Event is Json

// The bolts that would be reopened if this wrench failed now, in the order it first touched them.
pub fn at_stake(record: [Event], wrench: Size) -> List<Size> {
  claim every bolt: Size {
    result.has(bolt) == is_touched_since_good_check(record, wrench, bolt)
  }

  var bolts = List<Size>()
  for event in record {
    match event {
      :checked(check) if check.wrench == wrench and check.passed => bolts.clear()
      :worked(work) if work.step.force is not none => add_bolts(edit bolts, work.step.turns, wrench)
      else => {}
    }
  }

  bolts
}

fn add_bolts(edit bolts: List<Size>, turns: [Turn], wrench: Size) {
  claim every bolt: Size {
    bolts.has(bolt) == ((old bolts).has(bolt) or turns.has(Turn { wrench, bolt }))
  }

  for turn in turns {
    if turn.wrench == wrench and not bolts.has(turn.bolt) { bolts.push(turn.bolt) }
  }
}

// A wrench that has never been checked answers for all that it has touched.
pub spec fn is_touched_since_good_check(record: [Event], wrench: Int, bolt: Int) -> Bool {
  any at, event in record {
    touches(event, wrench, bolt) and not passes_after(record, at, wrench)
  }
}

pub spec fn has_failed_since_good_check(record: [Event], wrench: Int) -> Bool {
  any at, event in record {
    is_check(event, wrench, false) and not passes_after(record, at, wrench)
  }
}

pub spec fn owes_check(record: [Event], wrench: Int) -> Bool {
  not is_stood_down(record, wrench)
    and not has_failed_since_good_check(record, wrench)
    and any bolt: Size { is_touched_since_good_check(record, wrench, bolt) }
}

// Only a good check brings a wrench back.
pub spec fn is_stood_down(record: [Event], wrench: Int) -> Bool {
  last = record.last() else return false
  stands_down(last, wrench)
    or (not is_check(last, wrench, true) and is_stood_down(record[..record.size - 1], wrench))
}

pub spec fn stands_down(event: Event, wrench: Int) -> Bool {
  event is :stood_down(it) and it.wrench == wrench
}

// Who has one of the ring's places. It's empty once that wrench is stood down, until a stand-in is
// chosen or its own wrench comes back.
pub spec fn holder(record: [Event], place: Int) -> Int? {
  last = record.last() else return place
  before = holder(record[..record.size - 1], place)
  if is_check(last, place, true) { return place }
  if last is :stood_in(it) and it.place == place { return it.wrench }
  if before is some(wrench) and stands_down(last, wrench) { return none }
  before
}

pub spec fn has_stood_in(record: [Event], wrench: Int) -> Bool {
  any event in record { event is :stood_in(it) and it.wrench == wrench }
}

pub spec fn passes_after(record: [Event], at: Int, wrench: Int) -> Bool {
  any later, event in record { later > at and is_check(event, wrench, true) }
}

pub spec fn is_check(event: Event, wrench: Int, passed: Bool) -> Bool {
  event is :checked(check) and check.wrench == wrench and check.passed == passed
}

pub spec fn touches(event: Event, wrench: Int, bolt: Int) -> Bool {
  event is :worked(work)
    and work.step.force is not none
    and any turn in work.step.turns { turn.wrench == wrench and turn.bolt == bolt }
}

pub spec fn puts_to_work(event: Event, wrench: Int) -> Bool {
  event is :worked(work)
    and work.step.force is not none
    and any turn in work.step.turns { turn.wrench == wrench }
}

// How many of the designer's steps for this cause a bolt still needs. Reopening it starts them
// afresh, and they go only by being done, or when a new bolt takes the old one's place.
pub spec fn steps_owed(record: [Event], design: Design, bolt: Int, cause: Cause) -> Int {
  last = record.last() else return 0
  before = record[..record.size - 1]
  if reopens(before, last, bolt, cause) { return design.steps_after(cause).size }
  if last is :replaced(replaced) and replaced == bolt { return 0 }
  steps_owed(before, design, bolt, cause) - Int(is_rework_of(last, bolt, cause))
}

pub spec fn reopens(before: [Event], event: Event, bolt: Int, cause: Cause) -> Bool {
  match event {
    :replaced(replaced) => cause == :replaced_bolt and replaced == bolt
    :checked(check) => cause == :faulty_wrench
      and not check.passed
      and is_touched_since_good_check(before, check.wrench, bolt)
    :worked(_) | :stood_down(_) | :stood_in(_) => false
  }
}

pub spec fn is_rework_of(event: Event, bolt: Int, cause: Cause) -> Bool {
  event is :worked(work)
    and work.step.purpose is :rework(item)
    and item.bolt == bolt
    and item.cause == cause
}

// Whether the wrench has touched the bolt, and since then it hasn't passed a check, and the bolt
// has been neither replaced nor redone from the first of its steps.
pub spec fn is_uncovered(record: [Event], wrench: Int, bolt: Int) -> Bool {
  last = record.last() else return false
  touches(last, wrench, bolt)
    or (not covers(last, wrench, bolt) and is_uncovered(record[..record.size - 1], wrench, bolt))
}

pub spec fn covers(event: Event, wrench: Int, bolt: Int) -> Bool {
  match event {
    :checked(check) => check.wrench == wrench and check.passed
    :replaced(replaced) => replaced == bolt
    :worked(work) => work.step.purpose is :rework(item)
      and item.bolt == bolt
      and item.cause == :faulty_wrench
      and item.done == 0
    :stood_down(_) | :stood_in(_) => false
  }
}

pub proof fn uncovered_is_at_stake(record: [Event], wrench: Int, bolt: Int) {
  about is_uncovered(record, wrench, bolt)
  claim if is_uncovered(record, wrench, bolt) { is_touched_since_good_check(record, wrench, bolt) }

  if record.size > 0 {
    uncovered_is_at_stake(record[..record.size - 1], wrench, bolt)
  }
}

// The force of the last pass or circuit that visited the bolt.
pub spec fn force_due(record: [Event], bolt: Int) -> Force? {
  last = record.last() else return none
  if last is :worked(work) and work.step.purpose is :round(_) and is_on(work.step, bolt) {
    return work.step.force
  }

  force_due(record[..record.size - 1], bolt)
}

// The force that the bolt can be trusted to have. It loses that when it's replaced, or its wrench
// fails. Being tried as a neighbor of another bolt doesn't count.
pub spec fn force_held(record: [Event], bolt: Int) -> Force? {
  last = record.last() else return none
  before = record[..record.size - 1]
  if reopens(before, last, bolt, :replaced_bolt) or reopens(before, last, bolt, :faulty_wrench) {
    return none
  }

  if last is :worked(work) and tightens(work.step, bolt) { return work.step.force }
  force_held(before, bolt)
}

pub spec fn tightens(step: Step, bolt: Int) -> Bool {
  step.force is not none
    and is_on(step, bolt)
    and if step.purpose is :rework(item) { item.bolt == bolt }
}

pub spec fn is_on(step: Step, bolt: Int) -> Bool { turns_on(step.turns, bolt) > 0 }

// How many bolts were tried in the steps in a row, at the end of the record, that were of a final
// circuit and moved no nut.
pub spec fn quiet_run(record: [Event], design: Design) -> Int {
  last = record.last() else return 0
  earlier = quiet_run(record[..record.size - 1], design)
  :worked(work) = last else return earlier
  is_in_circuit = work.step.purpose is :round(round) and round >= design.forces.size
  if is_in_circuit and work.moved.is_empty() { earlier + work.step.turns.size } else { 0 }
}

// How many times a bolt has been visited in one pass or circuit.
pub spec fn visits(record: [Event], round: Int, bolt: Int) -> Int {
  record.sum(event => visits_by(event, round, bolt))
}

pub spec fn visits_by(event: Event, round: Int, bolt: Int) -> Int {
  if event is :worked(work) and work.step.purpose is :round(own) and own == round {
    turns_on(work.step.turns, bolt)
  } else {
    0
  }
}

pub spec fn has_moved_in(event: Event, round: Int) -> Bool {
  event is :worked(work)
    and work.step.purpose is :round(own)
    and own == round
    and work.moved.size > 0
}
