// What the designer specifies for one ring. A Design that breaks a rule here can't be made, or read
// from a file.
import json { Json }
import ./pattern { BoltCount, WrenchCount }

pub const max_force = 1_000_000

pub type Force = Int where 1 <= it <= max_force
pub type Percent = Int where 1 <= it <= 100

// The page never converts a force. The unit says what the crew's wrenches are set in.
pub table Unit  | symbol: Str | label: Str {
  newton_meters | "N·m"       | "Torque, in N·m"
  foot_pounds   | "lb·ft"     | "Torque, in lb·ft"
  kilonewtons   | "kN"        | "Bolt tension, in kN"
  bar           | "bar"       | "Pump pressure, in bar"
}

// Why a bolt has to be reworked.
pub type Cause = replaced_bolt | faulty_wrench
pub Cause is Json

// `shift` says which bolt the step is for, counting clockwise from the one that's being reworked.
pub table Action   | shift: Int | label: Str {
  by_hand          | 0          | "By hand"
  tighten          | 0          | "Tighten the bolt"
  tighten_previous | -1         | "Tighten the bolt before"
  tighten_next     | 1          | "Tighten the bolt after"
}

// `percent` is a share of the force that the bolt had reached, so that rework never runs ahead of
// the passes. A step that's done by hand ignores it.
pub data ReworkStep { instruction: Text, action: Action, percent: Percent = 100 }

pub data Design {
  bolts: BoltCount,
  wrenches: WrenchCount,
  unit: Unit,
  forces: List<Force>,
  after_replacement: List<ReworkStep>,
  after_failed_check: List<ReworkStep>,
}
  where wrenches <= bolts
    and is_rising(forces)
    and restores_force(after_replacement)
    and restores_force(after_failed_check)
    and stays_on_bolt(after_failed_check)

pub Design is Json

pub fn is_rising(forces: [Force]) -> Bool {
  claim result == (forces.size > 0 and every i in 1..forces.size { forces[i - 1] < forces[i] })

  for i in 1..forces.size {
    if forces[i - 1] >= forces[i] { return false }
  }

  forces.size > 0
}

// Whether the last use of the wrench on the bolt itself brings it all the way back.
pub fn restores_force(steps: [ReworkStep]) -> Bool {
  claim result == any i, step in steps {
    step.action == :tighten and step.percent == 100 and not has_tightening(steps, i + 1)
  }

  steps.last_where(step => step.action == :tighten) is some(last) and last.percent == 100
}

// Whether the bolt itself is tightened in a step at or after this one.
pub spec fn has_tightening(steps: [ReworkStep], from: Int) -> Bool {
  any i, step in steps { i >= from and step.action == :tighten }
}

// Any step that's done by hand may slacken the nut, so the bolt has to be tightened after each.
pub spec fn ends_tight(steps: [ReworkStep]) -> Bool {
  every i, step in steps { step.action != :by_hand or has_tightening(steps, i + 1) }
}

// Design's own rules leave this out, since a ring that was saved without it still has to open.
pub spec fn leaves_nuts_tight(design: Design) -> Bool {
  ends_tight(design.after_replacement) and ends_tight(design.after_failed_check)
}

// The first step that's done by hand after the bolt's last tightening.
pub fn first_slack_step(steps: [ReworkStep]) -> Size? {
  claim (result is none) == ends_tight(steps)
  claim if result is some(at) {
    at < steps.size and steps[at].action == :by_hand and not has_tightening(steps, at + 1)
  }

  claim if result is some(at) {
    every i, step in steps[..at] { step.action != :by_hand or has_tightening(steps, i + 1) }
  }

  from = steps.find_last_where(step => step.action == :tighten) else 0
  from + try steps[from..].find_where(step => step.action == :by_hand)
}

pub fn Design.may_leave_slack(self) -> Bool {
  claim result == not leaves_nuts_tight(self)

  first_slack_step(@after_replacement) is not none
    or first_slack_step(@after_failed_check) is not none
}

// A failed check reopens only what the wrench touched, so its steps leave the neighbors alone.
pub fn stays_on_bolt(steps: [ReworkStep]) -> Bool { steps.all(step => step.action.shift == 0) }

pub fn Design.steps_after(self, cause: Cause) -> [ReworkStep] {
  claim result == if cause == :replaced_bolt { @after_replacement } else { @after_failed_check }
  claim result.size > 0

  match cause {
    :replaced_bolt => @after_replacement
    :faulty_wrench => @after_failed_check
  }
}

// A round is one visit to every bolt. The designer's passes come first, counting from 0, and each
// round after them is a final circuit.
pub fn Design.is_circuit(self, round: Int) -> Bool { round >= @forces.size }

pub fn Design.force_in(self, round: Size) -> Force {
  claim if round < @forces.size { result == @forces[round] } else { result == @forces.last() }

  @forces[min(round, @forces.size - 1)]
}

// Rounds up, so that a share is never nothing.
pub fn share_of(force: Force, percent: Percent) -> Force {
  claim 100 * (result - 1) < force * percent <= 100 * result
  claim result <= force
  claim if percent == 100 { result == force }

  (force * percent).ceil_div(100)
}

// What a new ring starts from. The forces are only an illustration.
pub fn sample() -> Design {
  Design {
    bolts: 24,
    wrenches: 2,
    unit: :newton_meters,
    forces: [400, 900, 1400],
    after_replacement: [
      ReworkStep { instruction: "Fit a new bolt, nut and washers", action: :by_hand },
      ReworkStep { instruction: "Seat the new bolt", action: :tighten, percent: 50 },
      ReworkStep { instruction: "Bring it up to the ring", action: :tighten },
      ReworkStep { instruction: "Check the bolt before it", action: :tighten_previous },
      ReworkStep { instruction: "Check the bolt after it", action: :tighten_next },
    ],
    after_failed_check: [
      ReworkStep { instruction: "Slacken the nut and inspect the thread", action: :by_hand },
      ReworkStep { instruction: "Tighten it again", action: :tighten },
    ],
  }
}
