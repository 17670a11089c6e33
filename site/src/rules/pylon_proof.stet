// How a change to the log changes each ring's record.
part of pylon

proof fn record_ignores_removal(log: [Entry], id: Int, ring: Ring) {
  require ring.id != id
  claim record_of(log.filter(entry => entry.ring != id), ring) == record_of(log, ring)

  if log.size > 0 { record_ignores_removal(log[..log.size - 1], id, ring) }
}

proof fn checks_ignore_removal(log: [Entry], id: Int) {
  claim checks_in(log.filter(entry => entry.ring != id)) == checks_in(log)

  if log.size > 0 { checks_ignore_removal(log[..log.size - 1], id) }
}

proof fn one_more_event(design: Design, record: [Event], event: Event) {
  claim is_replayable(design, record + [event])
    == (is_replayable(design, record) and can_follow(design, record, event))
}

proof fn sound_after_add(rings: [Ring], log: [Entry], entry: Entry) {
  require is_sound(rings, log) and any ring in rings { reaches(entry, ring) }
  require every ring in rings {
    if reaches(entry, ring) { can_follow(ring.design, record_of(log, ring), entry.event) }
  }

  claim is_sound(rings, log + [entry])

  prove every ring in rings { is_replayable(ring.design, record_of(log + [entry], ring)) } by {
    one_more_event(ring.design, record_of(log, ring), entry.event)
  }
}

pub proof fn record_grows(log: [Entry], entry: Entry, ring: Ring) {
  claim record_of(log + [entry], ring)
    == if reaches(entry, ring) {
      record_of(log, ring) + [entry.event]
    } else {
      record_of(log, ring)
    }
}

proof fn record_splits(first: [Entry], second: [Entry], ring: Ring) {
  claim record_of(first + second, ring) == record_of(first, ring) + record_of(second, ring)
}

// Taking out a ring's last entry leaves the start of its record, which it had accepted already,
// and then only checks and stand-downs of wrenches that have never had a place there.
proof fn replayable_after_undo(log: [Entry], at: Int, ring: Ring) {
  require 0 <= at < log.size and is_replayable(ring.design, record_of(log, ring))
  require not reaches(log[at], ring) or is_last_of(log, at, ring)
  claim is_replayable(ring.design, record_of(log[..at] + log[at + 1..], ring))

  (before, last) = (log[..log.size - 1], log[log.size - 1])
  record_grows(before, last, ring)
  if at == log.size - 1 { return }

  rest = before[..at] + before[at + 1..]
  replayable_after_undo(before, at, ring)
  if not reaches(log[at], ring) {
    record_splits(before[..at] + [before[at]], before[at + 1..], ring)
    record_splits(before[..at], before[at + 1..], ring)
    prove record_of(rest, ring) == record_of(before, ring)
  } else if last.event is :stood_down(it) {
    stranger_owes_nothing(rest, ring, last, it.wrench)
  }
}

proof fn stranger_owes_nothing(log: [Entry], ring: Ring, entry: Entry, wrench: Size) {
  require stands_down(entry.event, wrench) and not has_had(log, ring, wrench)
  claim can_follow(ring.design, record_of(log, ring), entry.event)

  prove not record.has_stood_in(record_of(log, ring), wrench)
}

// With no bolt touched, no wrench owes a check, so any check or stand-down is accepted.
proof fn unstarted_ring_replays(log: [Entry], ring: Ring) {
  require every entry in log { entry.ring != ring.id }
  claim is_replayable(ring.design, record_of(log, ring))
  claim every event in record_of(log, ring) { event is not :worked(_) }

  if log.last() is some(last) {
    before = log[..log.size - 1]
    unstarted_ring_replays(before, ring)
    record_grows(before, last, ring)
    if reaches(last, ring) {
      prove can_follow(ring.design, record_of(before, ring), last.event)
    }
  }
}
