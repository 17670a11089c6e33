import ./crew { job_of, log, waiting, work_on }
import ./record { Rework, StandDown, StandIn, Work }

// Ring 1 has 8 bolts and 2 wrenches, and ring 2 has 7 bolts and 3 wrenches.
fn two_new_rings() -> Pylon {
  var pylon = Pylon("Test")
  _ = pylon.add_ring("Low", Design { ..design.sample(), bolts: 8, wrenches: 2, forces: [50, 90] })
  _ = pylon.add_ring("High", Design { ..design.sample(), bolts: 7, wrenches: 3, forces: [70] })
  pylon
}

// The log's first three entries are a good check of each wrench.
fn two_rings() -> Pylon {
  var pylon = two_new_rings()
  crew.pass_checks(edit pylon, 3)
  pylon
}

fn check(edit pylon: Pylon, wrench: Size, passed: Bool) {
  log(edit pylon, none, :checked(Check { wrench, passed }))
}

test "a step is refused until each of its ring's wrenches has passed a check" {
  var pylon = two_new_rings()
  check(edit pylon, 0, true)
  expect work_on(edit pylon, 1, 1) fails Refusal.opening_checks
  check(edit pylon, 1, true)
  work_on(edit pylon, 1, 1)
  expect work_on(edit pylon, 2, 1) fails Refusal.opening_checks
  expect pylon.log.size == 3
}

test "a failed check reopens bolts on every ring that the wrench has been to" {
  var pylon = two_rings()
  work_on(edit pylon, 1, 2)
  work_on(edit pylon, 2, 1)
  check(edit pylon, 1, false)
  expect waiting(job_of(pylon, 1)) == [4, 6] and waiting(job_of(pylon, 2)) == [2]
}

test "a wrench that a ring doesn't use doesn't hold it up" {
  var pylon = two_rings()
  check(edit pylon, 2, false)
  expect job_of(pylon, 1).next_step() is not none and job_of(pylon, 2).next_step() is none
}

test "a wrench that a ring doesn't use stays out of its entries, and out of the way of its Undo" {
  var pylon = two_rings()
  work_on(edit pylon, 1, 1)
  check(edit pylon, 2, false)
  stand_down(edit pylon, 2)
  expect pylon.entries_of(pylon.rings[0]) == [pylon.log[0], pylon.log[1], pylon.log[3]]
  pylon.undo(1, copy pylon.log[3])
  expect job_of(pylon, 1).order.done.is_empty()
  expect check(edit pylon, 3, true) fails Refusal.no_such_ring
}

test "a file still opens with a check or a stand-down of a wrench that no ring could have" {
  var pylon = two_rings()
  if each(true, false) { check(edit pylon, 2, false) } else { stand_down(edit pylon, 2) }
  opened = read(json.encode(pylon).replace(`"wrench":2`, `"wrench":99`)) else panic("it's refused")
  expect opened.next_step(job_of(opened, 1)) == pylon.next_step(job_of(pylon, 1))
}

test "a check can't be undone once another ring has gone on from it" {
  var pylon = two_rings()
  work_on(edit pylon, 1, 1)
  work_on(edit pylon, 2, 1)
  expect pylon.undo(1, pylon.log[4]) fails Refusal.cannot_undo
  pylon.undo(1, copy pylon.log[3])
  expect pylon.log.map(entry => entry.ring) == [none, none, none, some(2)]

  check(edit pylon, 0, true)
  expect pylon.undoable(pylon.rings[0]) == pylon.log[4]
  work_on(edit pylon, 2, 1)
  expect pylon.undoable(pylon.rings[0]) is none
}

fn stand_down(edit pylon: Pylon, wrench: Size) {
  log(edit pylon, none, :stood_down(StandDown { wrench }))
}

test "a wrench can't be stood down while a bolt on any ring waits on its check" {
  var pylon = two_rings()
  work_on(edit pylon, each(1, 2), 1)
  expect stand_down(edit pylon, 1) fails job.Refusal.needs_check
  check(edit pylon, 1, each(true, false))
  stand_down(edit pylon, 1)
  expect job_of(pylon, 1).team.filled_places == [0]
    and job_of(pylon, 2).team.filled_places == [0, 2]
}

test "nothing but a good check is entered for a wrench that's stood down" {
  var pylon = two_rings()
  stand_down(edit pylon, 1)
  expect check(edit pylon, 1, false) fails Refusal.stood_down
  expect stand_down(edit pylon, 1) fails Refusal.stood_down
  check(edit pylon, 1, true)
  check(edit pylon, 1, false)
}

fn stand_in(edit pylon: Pylon, wrench: Size) {
  log(edit pylon, 1, :stood_in(StandIn { wrench, place: 1 }))
}

test "a wrench is borrowed only from another ring, and stays if that ring goes" {
  var pylon = two_rings()
  stand_down(edit pylon, 1)
  expect pylon.rings.map(ring => pylon.idle_wrenches(pylon.job(ring))) == [[2], []]
  expect stand_in(edit pylon, 3) fails Refusal.no_lender
  stand_in(edit pylon, 2)
  expect pylon.is_started(1) and not pylon.is_started(2)
  pylon.remove_ring(copy pylon.rings[1])
  work_on(edit pylon, 1, 1)
  check(edit pylon, 2, false)
  expect waiting(job_of(pylon, 1)) == [4] and read(json.encode(pylon)) == pylon
}

test "a ring has a stand-in's checks from the time that it's chosen" {
  var pylon = two_rings()
  stand_down(edit pylon, 1)
  stand_in(edit pylon, 2)
  check(edit pylon, 2, true)
  expect pylon.entries_of(pylon.rings[0]) == pylon.log[..2] + pylon.log[3..]
  expect pylon.undo(1, pylon.log[4]) fails Refusal.cannot_undo
  for at in [5, 4] { pylon.undo(1, copy pylon.log[at]) }
  expect job_of(pylon, 1).at_work() == [0]
}

test "a file is refused if its stand-in was out, or had no empty place to fill" {
  var pylon = two_rings()
  stand_down(edit pylon, 1)
  stand_in(edit pylon, 2)
  (was, now) = each(
    (`"wrench":2,"passed":true`, `"wrench":2,"passed":false`),
    (`"place":1`, `"place":0`),
    (`"wrench":2,"place"`, `"wrench":0,"place"`),
  )
  saved = json.encode(pylon)
  expect read(saved) == pylon and read(saved.replace(was, now)) is none
}

test "a ring that has been started can be renamed, but not redesigned" {
  var pylon = two_rings()
  work_on(edit pylon, 1, 1)
  expect pylon.revise_ring(
    copy pylon.rings[0],
    "Low",
    design.sample(),
  ) fails Refusal.already_started
  pylon.revise_ring(copy pylon.rings[0], "Base", copy pylon.rings[0].design)
  pylon.revise_ring(copy pylon.rings[1], "Top", design.sample())
  expect pylon.rings.map(ring => "{ring.name} {ring.design.bolts}") == ["Base 8", "Top 24"]
}

test "removing a ring leaves the others their checks, their rework and their failed wrenches" {
  var pylon = two_rings()
  work_on(edit pylon, 2, 1)
  work_on(edit pylon, 1, 1)
  check(edit pylon, 1, true)
  work_on(edit pylon, 1, 1)
  check(edit pylon, 1, false)
  pylon.remove_ring(copy pylon.rings[1])
  expect pylon.rings.map(ring => ring.name) == ["Low"]
  expect pylon.log.map(entry => entry.ring) == [none, none, none, some(1), none, some(1), none]
  expect waiting(job_of(pylon, 1)) == [6] and job_of(pylon, 1).next_step() is none
}

test "a failed wrench is still out after every ring that used it has gone" {
  var pylon = two_rings()
  check(edit pylon, 2, false)
  pylon.remove_ring(copy pylon.rings[1])
  id = pylon.add_ring("New", Design { ..design.sample(), wrenches: 3 })
  expect job_of(pylon, id).out_wrenches == [2]
}

test "of two people who saw the same screen, the later one changes nothing" {
  var pylon = two_rings()
  work_on(edit pylon, 1, 1)
  seen = copy pylon.log[3]
  work = Work { step: crew.next(job_of(pylon, 1)) }
  match each(0..4) {
    0 => log(edit pylon, 1, :worked(work))
    1 => check(edit pylon, 0, false)
    2 => pylon.undo(1, seen)
    else => pylon.remove_ring(copy pylon.rings[0])
  }

  before = copy pylon
  expect log(edit pylon, 1, :worked(work)) fails _
  expect pylon.undo(1, seen) fails _
  expect pylon == before
}

test "a saved pylon reads back, unless its log has been tampered with" {
  var pylon = two_rings()
  work_on(edit pylon, 1, 2)
  saved = json.encode(pylon)
  expect read(saved) == pylon
  expect read(saved.replace(`"bolt":6`, `"bolt":7`)) is none
}

// The first release wrote this. A change that can't replay it would lose the pylons that crews
// have.
const first_release: Str = embed "samples/first_release.json"

test "a pylon from the first release is read, and written back, as it was" {
  pylon = read(first_release) else panic("it can't be read")
  expect json.encode(pylon) == first_release.replace("\n", "")

  // Wrench 1 was sent to bolt 5 too, but with no force, since no pass had reached it.
  expect waiting(job_of(pylon, 1)) == [4, 6] and waiting(job_of(pylon, 2)) == [2, 3]
}

test "a file is refused if its rings could be mixed up, or its work wasn't the guide's" {
  (was, now) = each(
    (`"id":2`, `"id":1`),
    (`"next_id":4`, `"next_id":2`),
    (`"ring":2`, `"ring":4`),
    (`"ring":2`, `"ring":1`),
    (`"force":70`, `"force":71`),
    (`"replaced":4`, `"replaced":8`),
    (`"passed":false`, `"passed":true`),
  )
  expect first_release.contains(was) and read(first_release.replace(was, now)) is none
}

test "a file is opened only if it has every part of a pylon" {
  var file: Text = first_release
  for member in [`{"name":`, `,"rings":`, `,"log":`, `,"next_id":`] {
    // The member's value is moved to a name that the reader skips.
    skipped = member.replace(`":`, `_old":`)
    nulled = "{member}null,{skipped[1..]}"
    file = file.replace(member, [member, skipped, nulled][each(0..3)])
  }

  expect (read(file) is not none) == (file == first_release)
}

test "a file is refused if any of its rings is missing from under its work" {
  id = each(1, 2)
  expect read(first_release.replace("\"id\":{id}", `"id":0`)) is none
}

// What a person might do next. Work comes in runs, so that rings get finished too.
type Act =
  | work(is_high: Bool, steps: u8)
  | move_nut(is_high: Bool)
  | replace(is_high: Bool, bolt: u8)
  | check(wrench: u8, passed: Bool)

// The steel itself, followed with none of the guide's bookkeeping.
data Bolt {
  force: Int = 0,
  is_broken: Bool = false,
  is_suspect: Bool = false,
  turned_by: Set<Int> = Set(),
}

fn follow(edit bolts: List<Bolt>, event: Event) {
  match event {
    :worked(work) => for turn in work.step.turns {
      edit bolt = bolts[turn.bolt]
      if work.step.force is some(force) {
        expect not bolt.is_broken
        bolt.force = force
        bolt.turned_by.add(turn.wrench)
      } else if work.step.purpose is :rework(item) and item.bolt == turn.bolt {
        bolt.force = 0
        if item.cause == :replaced_bolt { bolt.is_broken = false } else { bolt.is_suspect = false }
      }
    }
    :replaced(bolt) => (bolts[bolt].is_broken, bolts[bolt].is_suspect) = (true, false)
    :checked(check) => for edit bolt in bolts {
      if bolt.turned_by.has(check.wrench) and not check.passed { bolt.is_suspect = true }
      if check.passed { _ = bolt.turned_by.swap_remove(check.wrench) }
    }
    :stood_down(_) | :stood_in(_) => panic("history.tests has the histories with stand-downs")
  }
}

fn expect_sound(pylon: Pylon, ring: Ring) {
  job = pylon.job(ring)
  var bolts = List.filled(ring.design.bolts, Bolt {})
  for event in job.record { follow(edit bolts, event) }
  for number, bolt in bolts {
    is_waiting = job.reworks.any(item => item.bolt == number)
    expect bolt.is_broken == job.reworks.has(Rework { bolt: number, cause: :replaced_bolt })
    expect bolt.is_suspect == job.reworks.has(Rework { bolt: number, cause: :faulty_wrench })
    if not is_waiting { expect bolt.force == (job.force_reached(number) else 0) }
    if job.is_finished() {
      expect bolt.force == ring.design.forces.last() and bolt.turned_by.is_empty()
    }
  }
}

fn act_out(edit pylon: Pylon, act: Act) {
  match act {
    :work(is_high, steps) => for _ in 0..steps % 12 {
      id = 1 + Int(is_high)
      if job_of(pylon, id).next_step() is not none { work_on(edit pylon, id, 1) }
    }
    :move_nut(is_high) => if job_of(pylon, 1 + Int(is_high)).next_step() is some(step) {
      log(edit pylon, 1 + Int(is_high), :worked(Work { step, moved: [step.turns[0].bolt] }))
    }
    :replace(is_high, bolt) => {
      log(edit pylon, 1 + Int(is_high), :replaced(bolt % if is_high { 7 } else { 8 }))
    }
    :check(wrench, passed) => check(edit pylon, wrench % 3, passed)
  }
}

test "whatever happens, the guide agrees with the steel, and the rings can be finished" (
  acts: List<Act>,
) {
  var pylon = two_rings()
  for act in acts {
    act_out(edit pylon, act)
    for ring in pylon.rings { expect_sound(pylon, ring) }
  }

  for wrench in 0..3 { check(edit pylon, wrench, true) }
  for id in [1, 2] {
    while job_of(pylon, id).next_step() is not none { work_on(edit pylon, id, 1) }
  }

  for wrench in 0..3 { check(edit pylon, wrench, true) }
  for ring in pylon.rings {
    expect pylon.job(ring).is_finished()
    expect_sound(pylon, ring)
  }
}
