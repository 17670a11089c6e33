// A pylon's rings, and one log of all that has been done to them. The crew carries the same
// wrenches from ring to ring, so every ring's job hears of each check and stand-down. One belongs
// to a ring, for its Record tab and for Undo, only if the ring uses that wrench or has borrowed it.
// log.stet has the spec functions that the claims here use.
import json { Json }
import ./design { Design }
import ./job { Job }
import ./log {
  belongs_to, checks_in, entries_in, has_had, is_checked_first, is_last_of, is_open, is_sound,
  is_stood_down_in_log, needs_opening_check, reaches, record_of,
}
import ./pattern { max_wrenches }
import ./record { Check, Event, Step, is_check, puts_to_work, stands_down }
import ./replay { can_follow, is_replayable, job_after, job_from }

part pylon_file, pylon_wrenches, pylon_proof

pub type Refusal =
  | no_such_ring
  | already_started
  | cannot_undo
  | opening_checks
  | stood_down
  | no_lender
  | is_example

pub data Ring { key id: Int, name: Text, design: Design }

// Only a check or a stand-down names no ring.
pub data Entry { at: Moment, ring: Int?, event: Event }
  where (ring is none) == (event is :checked(_) | :stood_down(_))

// The example, whose checks are made up, is known by its name.
pub const example_name = "Example pylon, La Paz"

pub type OwnName = Text where it != example_name

// The rings go from the ground up.
pub type Pylon {
  pub readonly name: Text,
  pub readonly rings: List<Ring> = [],
  pub readonly log: List<Entry> = [],
  next_id: Int = 1,
}
  // allow(slow-guard): A pylon has only a handful of rings.
  claim every i, ring in @rings {
    ring.id < @next_id and every other in @rings[..i] { other.id != ring.id }
  }
  claim every entry in @log {
    if entry.ring is some(id) { id < @next_id }
  }
  // Whatever is logged, undone, revised or removed, each ring's record can still be replayed.
  claim every method {
    if is_sound(old @rings, old @log) { is_sound(@rings, @log) }
  }
  // Only Undo takes a wrench check or a stand-down out of the log.
  claim every method except [undo] { checks_in(@log).starts_with(checks_in(old @log)) }
  // No wrench gets its first bolt until it has passed a check here. Only a pylon that was saved
  // before there were opening checks can have a wrench that did.
  claim every method {
    every wrench: Size {
      if is_checked_first(old @log, wrench) { is_checked_first(@log, wrench) }
    }
  }
  // The example never becomes someone's own pylon, and their pylon never becomes the example.
  claim every method { (@name == example_name) == (old @name == example_name) }

pub Pylon is Json

pub fn Pylon.new(name: Str) -> Pylon {
  claim result.rings.is_empty() and result.log.is_empty() and is_sound(result.rings, result.log)

  Pylon { name }
}

// ## Its name

pub fn Pylon.is_example(self) -> Bool { @name == example_name }

pub fn Pylon.rename(edit self, name: OwnName) {
  claim fails == (old @name == example_name)
  claim @name == if fails { old @name } else { name }
  claim @rings == old @rings and @log == old @log

  if @is_example() { fail Refusal.is_example }
  @name = name
}

// ## Rings

pub fn Pylon.ring(self, id: Int) -> read Ring? { @rings.first_where(ring => ring.id == id) }

// The ring that was last worked on, or else the lowest.
pub fn Pylon.latest_ring(self) -> Int? {
  @log.last_where(entry => entry.ring is not none)?.ring else @rings.first()?.id
}

pub fn Pylon.is_started(self, id: Int) -> Bool {
  claim result == any entry in @log { entry.ring == id }

  @log.any(entry => entry.ring == id)
}

// Adds a ring at the top, and returns its id.
pub fn Pylon.add_ring(edit self, name: Str, take design: Design) -> Int {
  claim @rings == old @rings + [Ring { id: result, name, design }]
  claim @log == old @log and not @is_started(result)

  proof unstarted_ring_replays(@log, Ring { id: @next_id, name, design })
  @rings.push(Ring { id: @next_id, name, design })
  @next_id += 1
  @next_id - 1
}

// `seen` is the ring as the person was shown it, here and in `remove_ring`.
pub fn Pylon.revise_ring(edit self, seen: Ring, name: Str, design: Design) {
  // Nobody's change is overwritten by someone who hasn't seen it.
  claim succeeds
    == ((old @rings).has(seen) and (design == seen.design or not (old self).is_started(seen.id)))

  // A design never changes under work that has been recorded.
  claim every i, ring in old @rings {
    if (old self).is_started(ring.id) { @rings[i].design == ring.design }
  }

  claim @log == old @log and @rings.size == old @rings.size
  claim every i, ring in old @rings {
    @rings[i]
      == if succeeds and ring.id == seen.id { Ring { id: ring.id, name, design } } else { ring }
  }

  position = @rings.find(seen) else fail Refusal.no_such_ring
  if @is_started(seen.id) and seen.design != design { fail Refusal.already_started }
  revised = Ring { id: seen.id, name, design }
  prove if not @is_started(seen.id) { is_replayable(design, record_of(@log, revised)) } by {
    unstarted_ring_replays(@log, revised)
  }

  @rings[position] = revised
}

pub fn Pylon.remove_ring(edit self, seen: Ring) {
  claim succeeds == (old @rings).has(seen)
  claim if fails { identical(self, old self) }
  claim if succeeds { @rings == (old @rings).filter(ring => ring.id != seen.id) }
  claim if succeeds { @log == (old @log).filter(entry => entry.ring != seen.id) }

  // No other ring loses an entry, and so none loses its rework or gets a failed wrench back.
  claim every ring in @rings { record_of(@log, ring) == record_of(old @log, ring) }

  if not @rings.has(seen) { fail Refusal.no_such_ring }
  id = seen.id
  @rings.retain(ring => ring.id != id)
  proof checks_ignore_removal(@log, id)
  prove every ring in @rings {
    record_of(@log.filter(entry => entry.ring != id), ring) == record_of(@log, ring)
  } by {
    record_ignores_removal(@log, id, ring)
  }

  @log.retain(entry => entry.ring != id)
}

// ## Each ring's job and entries

fn Entry.reaches(self, ring: Ring) -> Bool { @ring is none or @ring == ring.id }

fn Pylon.replay(self, ring: Ring) -> Job {
  claim succeeds == is_replayable(ring.design, record_of(@log, ring))
  claim if is_sound(@rings, @log) and @rings.has(ring) { succeeds }
  claim if succeeds { job_after(ring.design, record_of(@log, ring)) == result }

  job_from(ring.design, @log.filter(entry => entry.reaches(ring)).map(entry => entry.event))
}

pub fn Pylon.job(self, ring: Ring) -> Job {
  claim result.design == ring.design and result.record == record_of(@log, ring)
  claim job_after(ring.design, record_of(@log, ring)) == result

  @replay(ring) catch _ {
    // No pylon that was made or read here gets this far with one of its own rings.
    prove not (is_sound(@rings, @log) and @rings.has(ring))
    panic("the log has only what its rings accepted")
  }
}

// The step that the guide gives. A job can't wait for opening checks by itself, since it sees
// nothing of the other rings, and has to replay records that have none.
pub fn Pylon.next_step(self, job: Job) -> Step? {
  claim result == if is_open(@log, job.design, job.record) { job.next_step() } else { none }
  claim if result is some(step) {
    every turn in step.turns { not needs_opening_check(@log, turn.wrench) }
  }

  if @opening_checks(job).is_empty() { job.next_step() } else { none }
}

fn Entry.concerns(self, ring: Ring, before: [Entry]) -> Bool {
  claim result == belongs_to(self, ring, before)

  wrench = match @event {
    :checked(check) => check.wrench
    :stood_down(it) => it.wrench
    else => return @ring == ring.id
  }

  wrench < ring.design.wrenches
    or before.any(
      entry => entry.ring == ring.id and entry.event is :stood_in(it) and it.wrench == wrench
    )
}

pub fn Pylon.entries_of(self, ring: Ring) -> List<Entry> {
  claim result == entries_in(@log, ring)

  var entries = List<Entry>()
  for at, entry in @log {
    if entry.concerns(ring, @log[..at]) { entries.push(entry) }
  }

  entries
}

// ## Adding to the log, and undoing

// Logs an entry, unless it's barred, or it concerns no ring, or a ring would refuse it, or it's a
// step on a ring that's waiting for opening checks, or a stand-in that no ring has to lend. A job
// doesn't ask about the lender, so that its record still replays if that ring is removed.
pub fn Pylon.add(edit self, entry: Entry) {
  claim if succeeds { @log == old @log + [entry] } else { @log == old @log }
  claim @rings == old @rings
  claim succeeds
    == (not (old self).is_barred(entry.event)
      and @rings.any(ring => belongs_to(entry, ring, old @log))
      and (if entry.event is :stood_in(it) { @rings.any(ring => it.wrench < ring.design.wrenches) })
      and every ring in @rings {
        if reaches(entry, ring) {
          can_follow(ring.design, record_of(old @log, ring), entry.event)
            and (entry.event is not :worked(_)
              or is_open(old @log, ring.design, record_of(old @log, ring)))
        }
      })

  if not @rings.any(ring => entry.concerns(ring, @log)) { fail Refusal.no_such_ring }
  if @is_barred(entry.event) { fail Refusal.stood_down }
  if entry.event is :stood_in(it) and not @is_in_a_design(it.wrench) { fail Refusal.no_lender }
  reached = @rings.filter(ring => entry.reaches(ring))
  for at, ring in reached {
    invariant every asked in reached[..at] {
      can_follow(asked.design, record_of(@log, asked), entry.event)
        and (entry.event is not :worked(_) or is_open(@log, asked.design, record_of(@log, asked)))
    }

    invariant every wrench: Size {
      if at > 0 and puts_to_work(entry.event, wrench) { not needs_opening_check(@log, wrench) }
    }

    var job = @job(ring)
    if entry.event is :worked(_) and not @opening_checks(job).is_empty() {
      fail Refusal.opening_checks
    }

    job.add(entry.event)
  }

  prove if is_sound(@rings, @log) { is_sound(@rings, @log + [entry]) } by {
    sound_after_add(@rings, @log, entry)
  }

  @log.push(entry)
}

// Where the ring's last entry is, if it can be taken back. A check or a stand-down can't be once
// another ring has gone on from it.
fn Pylon.undo_position(self, ring: Ring) -> Size? {
  for at, entry in reverse @log {
    if not entry.concerns(ring, @log[..at]) { continue }
    return if entry.ring is none and at < @log.size - 1 { none } else { at }
  }

  none
}

pub fn Pylon.undoable(self, ring: Ring) -> Entry? { @log[try @undo_position(ring)] }

// `seen` is the entry that the person was shown, so that they can't take back a different one.
pub fn Pylon.undo(edit self, id: Int, seen: Entry) {
  claim if fails { identical(self, old self) } else { @rings == old @rings }

  // It takes out just the entry that was seen, and no ring that had it has gone on from it.
  claim if succeeds {
    any at, entry in old @log {
      entry == seen and @log == (old @log)[..at] + (old @log)[at + 1..] and every ring in @rings {
        not belongs_to(entry, ring, (old @log)[..at]) or is_last_of(old @log, at, ring)
      }
    }
  }

  ring = @ring(id) else fail Refusal.no_such_ring
  position = @undo_position(ring) else fail Refusal.cannot_undo
  if @log[position] != seen { fail Refusal.cannot_undo }
  prove every other in @rings {
    if is_replayable(other.design, record_of(@log, other)) {
      is_replayable(other.design, record_of(@log[..position] + @log[position + 1..], other))
    }
  } by {
    replayable_after_undo(@log, position, other)
  }

  _ = @log.remove(position)
  prove @log == (old @log)[..position] + (old @log)[position + 1..]
}
