import ./crew { bolts_of, move_nut, next, start, work }

test "the force rises only when every bolt has been visited" {
  var job = start(8, 2)
  for force in [400, 900, 1400, 1400] {
    for bolts in [[0, 4], [2, 6], [1, 5], [3, 7]] {
      expect next(job).force == force and bolts_of(next(job)) == bolts
      work(edit job, 1)
    }
  }

  expect job.is_settled() and job.next_step() is none
}

test "a nut that moves anywhere in a circuit costs one more whole circuit" {
  before = each(0..4)
  var job = start(8, 2)
  work(edit job, 12 + before)
  move_nut(edit job)
  work(edit job, 3 - before + 3)
  expect not job.is_settled() and next(job).purpose == :round(4)
  work(edit job, 1)
  expect job.is_settled()
}

test "a step can't be recorded twice, or with a nut that isn't in it" {
  var job = start(8, 2)
  step = next(job)
  expect job.add(:worked(Work { step, moved: [1] })) fails Refusal.not_in_this_step
  job.add(:worked(Work { step }))
  expect job.add(:worked(Work { step })) fails Refusal.not_the_next_step
  expect job.record.size == 1
}
