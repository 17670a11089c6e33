// What a wrench check does to a whole pylon. These claims read the shared log itself, so they don't
// rely on how each ring's record is picked out of it.
import ./log {
  failures_agree, has_failed_in_log, is_at_stake, is_stood_down_in_log, needs_opening_check,
  record_of, stakes_agree, stand_downs_agree,
}
import ./pylon { Entry, Pylon, Ring }
import ./record { Check, Rework, has_failed_since_good_check, is_stood_down, is_uncovered }

// A failed check starts the rework of exactly the bolts that the wrench has touched since its last
// good check, on whichever ring they are. No other rework changes, and a good check changes none.
pub proof fn reopens_exactly(
  before: Pylon,
  after: Pylon,
  entry: Entry,
  check: Check,
  ring: Ring,
  item: Rework,
) {
  require after.log == before.log + [entry] and entry.event == :checked(check)

  spec is_reopened = not check.passed
    and item.cause == :faulty_wrench
    and is_at_stake(before.log, ring.id, check.wrench, item.bolt)
  claim if before.job(ring) returns was {
    if after.job(ring) returns now {
      now.reworks.has(item) == if is_reopened { item.done == 0 } else { was.reworks.has(item) }
    }
  }

  pylon.record_grows(before.log, entry, ring)
  stakes_agree(before.log, ring, check.wrench, item.bolt)
}

// A wrench that has failed gets no step on any ring, until it passes a check.
pub proof fn failed_wrench_rests(it: Pylon, ring: Ring) {
  claim if it.job(ring) returns job {
    if job.next_step() is some(step) {
      every turn in step.turns { not has_failed_in_log(it.log, turn.wrench) }
    }
  }

  prove every wrench: Size {
    has_failed_in_log(it.log, wrench)
      == has_failed_since_good_check(record_of(it.log, ring), wrench)
  } by {
    failures_agree(it.log, ring, wrench)
  }
}

// The guide gives no step, on any ring, to a wrench that's stood down or owes its opening check.
pub proof fn stood_down_wrench_rests(it: Pylon, ring: Ring) {
  claim if it.job(ring) returns job {
    if it.next_step(job) is some(step) {
      every turn in step.turns {
        not is_stood_down_in_log(it.log, turn.wrench)
          and not needs_opening_check(it.log, turn.wrench)
      }
    }
  }

  prove every wrench: Size {
    is_stood_down_in_log(it.log, wrench) == is_stood_down(record_of(it.log, ring), wrench)
  } by {
    stand_downs_agree(it.log, ring, wrench)
  }
}

// A pylon says that a wrench failed its last check just if it has failed, and not passed since.
pub proof fn knows_who_has_failed(it: Pylon, wrench: Size) {
  claim it.failed_last_check(wrench) == has_failed_in_log(it.log, wrench)
}

// A finished ring has no bolt that a later failed check could reopen. A wrench that's stood down
// can't fail one, and each of its bolts has been covered by a good check, redone or replaced.
pub proof fn finished_ring_is_covered(it: Pylon, ring: Ring, wrench: Size, bolt: Size) {
  claim if it.job(ring) returns job {
    if job.is_finished() {
      (is_stood_down_in_log(it.log, wrench) or not is_at_stake(it.log, ring.id, wrench, bolt))
        and not is_uncovered(record_of(it.log, ring), wrench, bolt)
    }
  }

  stand_downs_agree(it.log, ring, wrench)
  stakes_agree(it.log, ring, wrench, bolt)
}
