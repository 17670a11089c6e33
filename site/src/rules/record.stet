// The record of a ring is a list of events, and all else is worked out from that. The spec
// functions here read a record directly, so that a job's claims are about what was really done.
import json { Json }
import ./design { Force }
import ./pattern { Turn, turns_on }

pub type Purpose = round(Size)

// One thing for the crew to do.
pub data Step { purpose: Purpose, force: Force?, turns: List<Turn> }

// `moved` lists the bolts whose nuts turned in a final circuit.
pub data Work { step: Step, moved: List<Int> = [] }

pub type Event = worked(Work)
pub Event is Json

// How many times a bolt has been visited in one pass or circuit.
pub spec fn visits(record: [Event], round: Int, bolt: Int) -> Int {
  record.sum(event => visits_by(event, round, bolt))
}

pub spec fn visits_by(event: Event, round: Int, bolt: Int) -> Int {
  if event is :worked(work) and work.step.purpose is :round(own) and own == round {
    turns_on(work.step.turns, bolt)
  } else {
    0
  }
}

pub spec fn has_moved_in(event: Event, round: Int) -> Bool {
  event is :worked(work)
    and work.step.purpose is :round(own)
    and own == round
    and work.moved.size > 0
}
