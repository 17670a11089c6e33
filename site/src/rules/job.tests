import ./crew { bolts_of, check, move_nut, next, start, waiting, work }

test "the force rises only when every bolt has been visited" {
  var job = start(8, 2)
  for force in [400, 900, 1400, 1400] {
    for bolts in [[0, 4], [2, 6], [1, 5], [3, 7]] {
      expect next(job).force == force and bolts_of(next(job)) == bolts
      work(edit job, 1)
    }
  }

  expect job.is_settled() and job.next_step() is none
}

test "a nut that moves anywhere in a circuit costs one more whole circuit" {
  before = each(0..4)
  var job = start(8, 2)
  work(edit job, 12 + before)
  move_nut(edit job)
  work(edit job, 3 - before + 3)
  expect not job.is_settled() and next(job).purpose == :round(4)
  work(edit job, 1)
  expect job.is_settled()
}

test "a step can't be recorded twice, or with a nut that isn't in it" {
  var job = start(8, 2)
  step = next(job)
  expect job.add(:worked(Work { step, moved: [1] })) fails Refusal.not_in_this_step
  job.add(:worked(Work { step }))
  expect job.add(:worked(Work { step })) fails Refusal.not_the_next_step
  expect job.record.size == 1
}

fn stand_down(edit job: Job, wrench: Size) { job.add(:stood_down(StandDown { wrench })) }

fn stand_in(edit job: Job, wrench: Size, place: Size) {
  job.add(:stood_in(StandIn { wrench, place }))
}

// Wrench 2 has the place of wrench 1, and has tightened bolt 4.
fn with_stand_in() -> Job {
  var job = start(8, 2)
  stand_down(edit job, 1)
  stand_in(edit job, 2, 1)
  work(edit job, 1)
  job
}

test "a stand-in has its place's position among the letters, for steps and for rework" {
  var job = start(9, 3)
  for wrench in [0, 2] { stand_down(edit job, wrench) }
  stand_in(edit job, 5, 0)
  expect next(job).turns == [Turn { wrench: 5, bolt: 0 }, Turn { wrench: 1, bolt: 4 }]

  // Bolt 8's own place is empty, so it goes to the first that isn't.
  bolt = each(0, 4, 8)
  job.add(:replaced(bolt))
  expect next(job).turns == [Turn { wrench: if bolt == 4 { 1 } else { 5 }, bolt }]
}

test "only an empty place is filled, and only by a wrench that's free" {
  var job = start(9, 3)
  for wrench in [1, 2, 4] { stand_down(edit job, wrench) }
  check(edit job, 5, false)
  stand_in(edit job, 3, 1)
  expect stand_in(edit job, 6, each(0, 1, 3)) fails Refusal.no_empty_place
  expect stand_in(edit job, each(0, 1, 2, 3, 4, 5, 8), 2) fails Refusal.not_idle
  stand_in(edit job, 7, 2)
  expect job.at_work() == [0, 3, 7]
}

test "a stand-in that fails stops the ring, until its place's own wrench comes back" {
  var job = with_stand_in()
  check(edit job, 2, false)
  expect job.held_up_by() == [2] and job.next_step() is none and waiting(job) == [4]
  check(edit job, 1, true)
  expect next(job).turns == [Turn { wrench: 1, bolt: 4 }]
}

test "a stand-in that has left still answers for its bolts" {
  var job = with_stand_in()
  check(edit job, 1, true)
  work(edit job, 15)
  for wrench in [0, 1] { check(edit job, wrench, true) }
  expect job.unchecked_wrenches() == [2] and not job.is_finished()
  expect stand_down(edit job, 2) fails Refusal.needs_check
  passed = each(true, false)
  check(edit job, 2, passed)
  expect job.is_finished() == passed and waiting(job) == if passed { [] } else { [4] }
}
