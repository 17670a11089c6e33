import ./crew { bolts_of, check, next, rework_steps, start, waiting, work }
import ./job { Refusal }

// With 8 bolts and 2 wrenches, a pass is 0 and 4, 2 and 6, 1 and 5, and then 3 and 7.
test "a failed check reopens what that wrench touched since its last good check" {
  var job = start(8, 2)
  work(edit job, 2)
  check(edit job, 1, true)
  work(edit job, 1)
  check(edit job, 0, true)
  work(edit job, 2)
  check(edit job, 1, false)
  expect waiting(job) == [5, 7, 4]
  expect job.next_step() is none

  // Bolt 4 is in the second pass, and the others are still in the first.
  check(edit job, 1, true)
  expect rework_steps(edit job, 6)
    == [(5, none), (5, 400), (7, none), (7, 400), (4, none), (4, 900)]
  expect bolts_of(next(job)) == [2, 6] and next(job).force == 900
}

test "failing twice reopens nothing twice, and failing straight after a good check reopens nothing" {
  var job = start(8, 2)
  work(edit job, 2)
  check(edit job, 0, false)
  check(edit job, 0, false)
  check(edit job, 1, true)
  check(edit job, 1, false)
  expect waiting(job) == [0, 2]
}

test "rework by a wrench that then fails is done again" {
  var job = start(8, 2)
  work(edit job, 3)
  check(edit job, 0, false)
  check(edit job, 0, true)
  work(edit job, 3)
  check(edit job, 0, false)

  // Bolt 2 has only been slackened, so it's finished first.
  expect waiting(job) == [2, 1, 0] and job.reworks[0].done == 1
}

test "a new bolt is brought up to its own force, and its neighbors to theirs" {
  var job = start(8, 2)
  work(edit job, 5)
  job.add(:replaced(0))
  expect rework_steps(edit job, 5) == [(0, none), (0, 450), (0, 900), (7, 400), (1, 400)]
  expect job.reworks.is_empty() and job.order.done.size == 1
}

test "a neighbor is turned by its own wrench, which answers for it" {
  var job = start(8, 2)
  work(edit job, 4)
  check(edit job, 1, true)
  job.add(:replaced(0))
  work(edit job, 5)
  check(edit job, 1, false)
  expect waiting(job) == [7]
}

test "a neighbor that's waiting to be replaced isn't tightened" {
  var job = start(8, 2)
  work(edit job, 4)
  job.add(:replaced(7))
  job.add(:replaced(6))
  expect rework_steps(edit job, 5) == [(7, none), (7, 200), (7, 400), (6, none), (0, 400)]
}

test "a bolt that no pass has reached is left hand tight" {
  var job = start(8, 2)
  work(edit job, 1)
  job.add(:replaced(1))
  expect rework_steps(edit job, 5) == [(1, none), (1, none), (1, none), (0, 400), (2, none)]
  expect job.add(:replaced(8)) fails Refusal.no_such_bolt
}

test "a bolt that's replaced during its rework keeps its place, and another waits its turn" {
  var job = start(8, 2)
  work(edit job, 2)
  check(edit job, 0, false)
  check(edit job, 0, true)
  work(edit job, 1)
  job.add(:replaced(5))
  job.add(:replaced(0))
  expect job.reworks.map(item => (Int(item.bolt), item.cause))
    == [(0, :replaced_bolt), (2, :faulty_wrench), (5, :replaced_bolt)]
}

test "a circuit that has had rework in it doesn't count as quiet" {
  var job = start(8, 2)
  work(edit job, 13)
  job.add(:replaced(3))
  work(edit job, 5 + 3)
  expect not job.is_settled()
  work(edit job, 4)
  expect job.is_settled()
}

test "a ring is finished only when each wrench has passed a check after its last bolt" {
  var job = start(8, 2)
  work(edit job, 15)
  check(edit job, 1, true)
  work(edit job, 1)
  check(edit job, 0, true)
  expect job.is_settled() and not job.is_finished()
  check(edit job, 1, false)
  check(edit job, 1, true)
  expect waiting(job) == [7]
  work(edit job, 2 + 4)
  expect job.unchecked_wrenches() == [0, 1]
  check(edit job, 0, true)
  check(edit job, 1, true)
  expect job.is_finished()
}
