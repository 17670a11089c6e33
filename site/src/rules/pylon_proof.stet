// How a change to the log changes each ring's record.
part of pylon

proof fn record_ignores_removal(log: [Entry], id: Int, ring: Ring) {
  require ring.id != id
  claim record_of(log.filter(entry => entry.ring != id), ring) == record_of(log, ring)

  if log.size > 0 { record_ignores_removal(log[..log.size - 1], id, ring) }
}

proof fn checks_ignore_removal(log: [Entry], id: Int) {
  claim checks_in(log.filter(entry => entry.ring != id)) == checks_in(log)

  if log.size > 0 { checks_ignore_removal(log[..log.size - 1], id) }
}
