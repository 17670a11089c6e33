// What the words in a pylon's claims mean. These spec functions read the log that all of its rings
// share, as those in record.stet read one ring's record.
import ./design { Design }
import ./pylon { Entry, Ring }
import ./record {
  Event, has_failed_since_good_check, holder, is_check, is_stood_down, is_touched_since_good_check,
  puts_to_work, stands_down, touches,
}
import ./replay { is_replayable }

// ## What a ring's job is replayed from

// A job hears of every check and stand-down, since its ring may come to borrow any wrench.
pub spec fn reaches(entry: Entry, ring: Ring) -> Bool {
  entry.ring is none or entry.ring == ring.id
}

pub spec fn record_of(log: [Entry], ring: Ring) -> [Event] {
  log.filter(entry => reaches(entry, ring)).map(entry => entry.event)
}

// Whether every ring would have accepted its record.
pub spec fn is_sound(rings: [Ring], log: [Entry]) -> Bool {
  has_no_strays(rings, log)
    and every ring in rings { is_replayable(ring.design, record_of(log, ring)) }
}

// Work on a ring that isn't there would be in no record, and no failed check would reopen it.
pub spec fn has_no_strays(rings: [Ring], log: [Entry]) -> Bool {
  every entry in log {
    entry.ring is none or any ring in rings { ring.id == entry.ring }
  }
}

// ## What a ring shows in its Record tab, and can undo

// A ring has its own entries, and every check and stand-down of a wrench that it uses, or that has
// stood in on it `before`.
pub spec fn belongs_to(entry: Entry, ring: Ring, before: [Entry]) -> Bool {
  entry.ring == ring.id
    or (entry.event is :checked(check) and has_had(before, ring, check.wrench))
    or (entry.event is :stood_down(it) and has_had(before, ring, it.wrench))
}

pub spec fn has_had(log: [Entry], ring: Ring, wrench: Int) -> Bool {
  wrench < ring.design.wrenches or any entry in log {
    entry.ring == ring.id and entry.event is :stood_in(it) and it.wrench == wrench
  }
}

pub spec fn entries_in(log: [Entry], ring: Ring) -> [Entry] {
  last = log.last() else return []
  before = log[..log.size - 1]
  entries_in(before, ring) + if belongs_to(last, ring, before) { [last] } else { [] }
}

pub spec fn is_last_of(log: [Entry], at: Int, ring: Ring) -> Bool {
  every later, entry in log { later <= at or not belongs_to(entry, ring, log[..later]) }
}

pub spec fn checks_in(log: [Entry]) -> [Entry] {
  log.filter(entry => entry.event is :checked(_) | :stood_down(_))
}

// ## Opening checks

// Whether each bolt that the wrench has tightened came after a good check of it.
pub spec fn is_checked_first(log: [Entry], wrench: Int) -> Bool {
  every at, entry in log {
    not puts_to_work(entry.event, wrench) or has_passed(log[..at], wrench)
  }
}

pub spec fn has_passed(log: [Entry], wrench: Int) -> Bool {
  any entry in log { is_check(entry.event, wrench, true) }
}

// A wrench that an older pylon put to work unchecked goes on as it did.
pub spec fn needs_opening_check(log: [Entry], wrench: Int) -> Bool {
  not has_passed(log, wrench) and every entry in log { not puts_to_work(entry.event, wrench) }
}

// Whether a ring with this design and record has no opening check to wait for.
pub spec fn is_open(log: [Entry], design: Design, record: [Event]) -> Bool {
  every place in 0..design.wrenches {
    if holder(record, place) is some(wrench) { not needs_opening_check(log, wrench) }
  }
}

// ## What a wrench has been through

// Each of these has a twin in record.stet. A claim that uses the one here doesn't rely on how a
// ring's record is picked out of the log, and the lemmas below show that the twins agree.

pub spec fn is_at_stake(log: [Entry], ring: Int, wrench: Int, bolt: Int) -> Bool {
  any at, entry in log {
    entry.ring == ring
      and touches(entry.event, wrench, bolt)
      and not passes_after_in_log(log, at, wrench)
  }
}

pub spec fn has_failed_in_log(log: [Entry], wrench: Int) -> Bool {
  any at, entry in log {
    is_check(entry.event, wrench, false) and not passes_after_in_log(log, at, wrench)
  }
}

spec fn passes_after_in_log(log: [Entry], at: Int, wrench: Int) -> Bool {
  any later, entry in log { later > at and is_check(entry.event, wrench, true) }
}

pub spec fn is_stood_down_in_log(log: [Entry], wrench: Int) -> Bool {
  last = log.last() else return false
  stands_down(last.event, wrench)
    or (not is_check(last.event, wrench, true)
      and is_stood_down_in_log(log[..log.size - 1], wrench))
}

pub proof fn stakes_agree(log: [Entry], ring: Ring, wrench: Int, bolt: Int) {
  claim is_at_stake(log, ring.id, wrench, bolt)
    == is_touched_since_good_check(record_of(log, ring), wrench, bolt)

  if log.size > 0 { stakes_agree(log[..log.size - 1], ring, wrench, bolt) }
}

pub proof fn failures_agree(log: [Entry], ring: Ring, wrench: Int) {
  claim has_failed_in_log(log, wrench) == has_failed_since_good_check(record_of(log, ring), wrench)

  if log.size > 0 { failures_agree(log[..log.size - 1], ring, wrench) }
}

pub proof fn stand_downs_agree(log: [Entry], ring: Ring, wrench: Int) {
  claim is_stood_down_in_log(log, wrench) == is_stood_down(record_of(log, ring), wrench)

  if log.last() is some(last) { stand_downs_agree(log[..log.size - 1], ring, wrench) }
}
