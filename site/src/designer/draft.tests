fn sample() -> Draft { Draft.of("Base", design.sample()) }

expect sample().design() == design.sample()

test "each mistake in a design is put in words" {
  expect Draft { ..sample(), name: " " }.problem() == "Give the ring a name."
  expect Draft { ..sample(), bolts: 121 }.problem() == "A ring has from 3 to 120 bolts."
  expect Draft { ..sample(), wrenches: none }.problem() == "A crew has from 1 to 8 wrenches."
  expect Draft { ..sample(), bolts: 3, wrenches: 4 }.problem()
    == "There can't be more wrenches than bolts."
  expect Draft { ..sample(), passes: draft_passes([5, 9, 9]) }.problem()
    == "Pass 3 needs more force than pass 2."
  expect Draft { ..sample(), after_failed_check: [] }.problem()
    == "The steps for a failed check have to leave it tightened to 100%."
}

test "of several steps by hand after the last tightening, the first is named" {
  var typed = sample()
  typed.after_replacement[3].action = :by_hand
  typed.after_replacement[4].action = :by_hand
  expect (typed.problem() else "").starts_with("Step 4 for a replaced bolt is by hand")

  // Tightening the bolt again makes up for the one before it, and not for the one after.
  typed.after_replacement.insert(4, copy typed.after_replacement[2])
  expect (typed.problem() else "").starts_with("Step 6 for a replaced bolt is by hand")
}

// Building a Design that breaks its rules would panic.
test "any draft is either a design or a problem" (typed: Draft) {
  drafts = [
    typed,
    Draft { ..sample(), bolts: typed.bolts, wrenches: typed.wrenches },
    Draft { ..sample(), passes: typed.passes },
    Draft { ..sample(), after_replacement: typed.after_replacement + sample().after_replacement },
    Draft {
      ..sample(),
      after_failed_check: typed.after_failed_check + sample().after_failed_check,
    },
  ]
  for it in drafts {
    if it.problem() is none { expect it.design().bolts == it.bolts }
  }
}

test "a new rework step goes at the end when there's no tightening to go before" {
  var steps = draft_steps(design.sample().after_replacement[3..])
  add_step(edit steps)
  expect steps.map(step => step.action) == [:tighten_previous, :tighten_next, :by_hand]
}
