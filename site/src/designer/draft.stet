// A design while it's being typed, when any part of it may be missing or wrong.
import unicode
import ../rules/design { Action, Design, Force, Percent, ReworkStep, Unit, leaves_nuts_tight }
import ../rules/pattern { BoltCount, Pattern, WrenchCount }

// Each row of the form has an id. That's how the page tells that the second half of a double press
// has landed on another row's button.
pub data DraftPass { key id: Int, force: Int? }
pub data DraftStep { key id: Int, instruction: Text, action: Action, percent: Int? }

pub data Draft {
  name: Text,
  bolts: Int?,
  wrenches: Int?,
  unit: Unit,
  passes: List<DraftPass>,
  after_replacement: List<DraftStep>,
  after_failed_check: List<DraftStep>,
}

// The first thing that the designer has to mend.
pub data Problem { text: Text }

pub fn Draft.of(name: Str, design: Design) -> Draft {
  Draft {
    name,
    bolts: design.bolts,
    wrenches: design.wrenches,
    unit: design.unit,
    passes: draft_passes(design.forces),
    after_replacement: draft_steps(design.after_replacement),
    after_failed_check: draft_steps(design.after_failed_check),
  }
}

fn draft_passes(forces: [Force]) -> List<DraftPass> {
  List.filled_by(forces.size, id => DraftPass { id, force: forces[id] })
}

pub fn add_pass(edit passes: List<DraftPass>) {
  id = (passes.map(pass => pass.id).max() else 0) + 1
  passes.push(DraftPass { id, force: none })
}

fn draft_steps(steps: [ReworkStep]) -> List<DraftStep> {
  List.filled_by(steps.size, id => DraftStep {
    id,
    instruction: steps[id].instruction,
    action: steps[id].action,
    percent: steps[id].percent,
  })
}

// A new step is by hand, so it can be saved only before the bolt's last tightening.
pub fn add_step(edit steps: List<DraftStep>) {
  id = (steps.map(step => step.id).max() else 0) + 1
  at = steps.find_last_where(step => step.action == :tighten) else steps.size
  steps.insert(at, DraftStep { id, instruction: "", action: :by_hand, percent: 100 })
}

pub fn Draft.problem(self, locked: Design? = none) -> Text? {
  _ = @design(locked: locked) catch problem { return problem.text }
  none
}

// The order can be shown as soon as the two counts make sense.
pub fn Draft.pattern(self) -> Pattern? {
  (bolts, wrenches) = @counts() catch _ { return none }
  Pattern(bolts, wrenches)
}

// A `locked` design is kept as it is, since one from a file may not come back from the fields.
pub fn Draft.design(self, locked: Design? = none) -> Design {
  claim if succeeds { locked == result or leaves_nuts_tight(result) }

  if unicode.trim(@name).is_empty() { fail Problem { text: "Give the ring a name." } }
  if locked is some(kept) { return kept }
  (bolts, wrenches) = @counts()
  forces = read_forces(@passes)
  after_replacement = read_steps(@after_replacement, "a replaced bolt")
  after_failed_check = read_steps(@after_failed_check, "a failed check")
  if not design.stays_on_bolt(after_failed_check) {
    fail Problem { text: "A failed check reopens only the bolts that the wrench touched." }
  }

  Design { bolts, wrenches, unit: @unit, forces, after_replacement, after_failed_check }
}

fn Draft.counts(self) -> (BoltCount, WrenchCount) {
  bolts = BoltCount.of(@bolts else 0)
    else fail Problem { text: "A ring has from 3 to {pattern.max_bolts} bolts." }
  wrenches = WrenchCount.of(@wrenches else 0)
    else fail Problem { text: "A crew has from 1 to {pattern.max_wrenches} wrenches." }
  if wrenches > bolts {
    fail Problem { text: "There can't be more wrenches than bolts." }
  }

  (bolts, wrenches)
}

fn read_forces(typed: [DraftPass]) -> List<Force> {
  if typed.is_empty() { fail Problem { text: "A ring needs at least one pass." } }
  var forces = List<Force>()
  for i, pass in typed {
    force = Force.of(pass.force else 0) else fail Problem {
      text: "Pass {i + 1} needs a whole number from 1 to {design.max_force.with_commas()}.",
    }

    if forces.last() is some(previous) and force <= previous {
      fail Problem { text: "Pass {i + 1} needs more force than pass {i}." }
    }

    forces.push(force)
  }

  forces
}

fn read_steps(typed: [DraftStep], cause: Str) -> List<ReworkStep> {
  var steps = List<ReworkStep>()
  for i, step in typed {
    instruction = unicode.trim(step.instruction)
    if instruction.is_empty() {
      fail Problem { text: "Say what to do in step {i + 1} for {cause}." }
    }

    // A neighbor is only ever checked at the force that it already has.
    percent = Percent.of(if step.action == :tighten { step.percent else 0 } else { 100 })
      else fail Problem { text: "Step {i + 1} for {cause} needs a share from 1% to 100%." }
    steps.push(ReworkStep { instruction, action: step.action, percent })
  }

  if not design.restores_force(steps) {
    fail Problem { text: "The steps for {cause} have to leave it tightened to 100%." }
  }

  if design.first_slack_step(steps) is some(at) {
    fail Problem {
      text: "Step {at + 1} for {cause} is by hand after the last tightening, and could leave the nut slack. Move it earlier, or put a finishing task, such as a paint mark, into that tightening's words.",
    }
  }

  steps
}
