// How the page names things. The rules count from 0, and people count from 1 and from A.
import locale
import ./rules/design { Design, Unit }
import ./rules/record { Event, Rework, Step }
import ./rules/walk as walks

// For a phrase of the page's own, such as "bolt 4", that begins a sentence.
pub fn capitalized(phrase: Str) -> Text { phrase[..1].upper_ascii() + phrase[1..] }

pub fn letter(wrench: Int) -> Text { "{Char(u8('A' + wrench))}" }

pub fn force(amount: Int, design: Design) -> Text { force_in(amount, design.unit) }

pub fn force_in(amount: Int, unit: Unit) -> Text { "{amount.with_commas()} {unit.symbol}" }

pub fn round(number: Int, design: Design) -> Text {
  passes = design.forces.size
  if design.is_circuit(number) {
    "Final circuit {number - passes + 1}"
  } else {
    "Pass {number + 1}"
  }
}

// As in "bolt 4" and "bolts 4, 13, and 23".
pub fn bolts(numbers: [Size]) -> Text {
  noun = if numbers.size == 1 { "bolt" } else { "bolts" }
  "{noun} {locale.list(numbers.map(bolt => "{bolt + 1}"))}"
}

// The same for rising numbers, but three or more in a row are written as "31 to 45".
pub fn bolt_runs(numbers: [Size]) -> Text {
  var parts = List<Text>(), start = 0
  for at, bolt in numbers {
    if numbers.get(at + 1) == bolt + 1 { continue }
    if at - start >= 2 {
      parts.push("{numbers[start] + 1} to {bolt + 1}")
    } else {
      parts.append(numbers[start..at + 1].map(it => "{it + 1}"))
    }

    start = at + 1
  }

  "{if numbers.size == 1 { "bolt" } else { "bolts" }} {locale.list(parts)}"
}

pub fn wrenches(numbers: [Int]) -> Text {
  "{if numbers.size == 1 { "wrench" } else { "wrenches" }} {locale.list(numbers.map(letter))}"
}

pub fn rework(item: Rework) -> Text {
  match item.cause {
    :replaced_bolt => "Replacing bolt {item.bolt + 1}"
    :faulty_wrench => "Redoing bolt {item.bolt + 1}"
  }
}

// A step that was meant for the wrench has no force if its bolt isn't ready to be tightened.
fn is_passed_over(step: Step, design: Design) -> Bool {
  :rework(item) = step.purpose else return false
  step.force is none and design.steps_after(item.cause)[item.done].action != :by_hand
}

// What to set the wrenches to.
pub fn setting(step: Step, design: Design) -> Text {
  if step.force is some(amount) { return force(amount, design) }
  if is_passed_over(step, design) { "No force yet" } else { "By hand" }
}

pub fn rework_instruction(item: Rework, step: Step, design: Design) -> Text {
  planned = design.steps_after(item.cause)[item.done].instruction
  if not is_passed_over(step, design) { return planned }
  "Skip “{planned}”. This bolt is tightened later, in its turn."
}

pub fn step(it: Step, design: Design) -> Text {
  numbers = capitalized(bolts(it.turns.map(turn => turn.bolt)))
  how = match it.force {
    some(amount) => " at {force(amount, design)}"
    none if is_passed_over(it, design) => ""
    none => ", by hand"
  }

  :rework(item) = it.purpose else return numbers + how
  "{numbers}{how}: {rework_instruction(item, it, design)}"
}

pub fn event(it: Event, design: Design) -> Text {
  match it {
    :worked(work) => step(work.step, design)
    :replaced(bolt) => "Bolt {bolt + 1} is to be replaced"
    :checked(check) => {
      "Wrench {letter(check.wrench)} {if check.passed { "passed" } else { "failed" }} its check"
    }
    :stood_down(leaving) => "Wrench {letter(leaving.wrench)} was stood down"
    :stood_in(chosen) => "Wrench {letter(chosen.wrench)} stands in for {letter(chosen.place)}"
  }
}

pub fn crew(design: Design) -> Text {
  "{design.bolts} bolts, {design.wrenches.with_noun("wrench", "wrenches")}"
}

pub fn walk(from: Size?, to: Size, bolts: Int) -> Text {
  start = from else return "Start here"
  match walks.distance(start, to, bolts) {
    0 => "Stay where you are"
    away if 2 * away == bolts => "Straight across from bolt {start + 1}"
    away => "{away.abs()} to your {if away > 0 { "left" } else { "right" }} from bolt {start + 1}"
  }
}
