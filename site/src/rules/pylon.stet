// A pylon's rings, and one log of all that has been done to them. The crew carries the same
// wrenches from ring to ring, so a check belongs to every ring that uses that wrench.
import json { Json }
import ./design { Design }
import ./job { Job }
import ./record { Check, Event }

part pylon_proof

pub type Refusal = no_such_ring | already_started | cannot_undo

pub data Ring { key id: Int, name: Text, design: Design }

// A check is the only event that names no ring.
pub data Entry { at: Moment, ring: Int?, event: Event }
  where (ring is none) == (event is :checked(_))

// The rings go from the ground up.
pub type Pylon {
  pub name: Text,
  pub readonly rings: List<Ring> = [],
  pub readonly log: List<Entry> = [],
  next_id: Int = 1,
}
  // allow(slow-guard): A pylon has only a handful of rings.
  claim every i, ring in @rings {
    ring.id < @next_id and every other in @rings[..i] { other.id != ring.id }
  }
  claim every entry in @log {
    if entry.ring is some(id) { id < @next_id }
  }
  // Only Undo takes a wrench check out of the log.
  claim every method except [undo] { checks_in(@log).starts_with(checks_in(old @log)) }

pub Pylon is Json

pub fn Pylon.new(name: Str) -> Pylon { Pylon { name } }

// Gives none for a pylon whose log the guide couldn't have written, as after an edit by hand.
pub fn read(text: Str) -> Pylon? {
  pylon = try json.try_decode<Pylon>(text)
  for ring in pylon.rings {
    _ = pylon.replay(ring) catch _ { return none }
  }

  pylon
}

// A ring's record has its own entries, and every check of a wrench that it uses.
pub spec fn belongs_to(entry: Entry, ring: Ring) -> Bool {
  entry.ring == ring.id or (entry.event is :checked(check) and check.wrench < ring.design.wrenches)
}

pub spec fn record_of(log: [Entry], ring: Ring) -> [Event] {
  log.filter(entry => belongs_to(entry, ring)).map(entry => entry.event)
}

pub spec fn checks_in(log: [Entry]) -> [Entry] { log.filter(entry => entry.event is :checked(_)) }

pub fn Entry.concerns(self, ring: Ring) -> Bool {
  claim result == belongs_to(self, ring)

  match @event {
    :checked(check) => check.wrench < ring.design.wrenches
    else => @ring == ring.id
  }
}

pub fn Pylon.entries_of(self, ring: Ring) -> List<Entry> {
  claim result == @log.filter(entry => belongs_to(entry, ring))

  @log.filter(entry => entry.concerns(ring))
}

fn Pylon.replay(self, ring: Ring) -> Job {
  claim if succeeds {
    result.design == ring.design and result.record == record_of(@log, ring)
  }

  var job = Job(ring.design)
  for entry in @entries_of(ring) { job.add(entry.event) }
  job
}

pub fn Pylon.job(self, ring: Ring) -> Job {
  claim result.design == ring.design and result.record == record_of(@log, ring)

  @replay(ring) catch _ { panic("the log has only what its rings accepted") }
}

pub fn Pylon.ring(self, id: Int) -> read Ring? { @rings.first_where(ring => ring.id == id) }

// The ring that was last worked on, or else the lowest.
pub fn Pylon.latest_ring(self) -> Int? {
  @log.last_where(entry => entry.ring is not none)?.ring else @rings.first()?.id
}

pub fn Pylon.is_started(self, id: Int) -> Bool { @log.any(entry => entry.ring == id) }

// Whether the wrench was last used at this force on this ring. After a check it may be at any.
pub fn Pylon.is_set_to(self, force: Int, wrench: Size, ring: Int) -> Bool {
  for entry in reverse @log {
    match entry.event {
      :checked(check) if check.wrench == wrench => return false
      :worked(work) if work.step.turns.any(turn => turn.wrench == wrench) => {
        if work.step.force is some(last) { return entry.ring == ring and last == force }
      }
      else => {}
    }
  }

  false
}

// Logs an entry, unless a ring that it concerns would refuse it.
pub fn Pylon.add(edit self, entry: Entry) {
  claim if succeeds { @log == old @log + [entry] } else { @log == old @log }

  concerned = @rings.filter(ring => entry.concerns(ring))
  if concerned.is_empty() { fail Refusal.no_such_ring }
  for ring in concerned {
    var job = @job(ring)
    job.add(entry.event)
  }

  @log.push(entry)
}

// Where the ring's last entry is, if it can be taken back. A check can't be once another ring has
// gone on from it.
fn Pylon.undo_position(self, ring: Ring) -> Size? {
  position = try @log.find_last_where(entry => entry.concerns(ring))
  if @log[position].ring is none and position < @log.size - 1 { return none }
  position
}

pub fn Pylon.undoable(self, ring: Ring) -> Entry? { @log[try @undo_position(ring)] }

// `seen` is the entry that the person was shown, so that they can't take back a different one.
pub fn Pylon.undo(edit self, id: Int, seen: Entry) {
  ring = @ring(id) else fail Refusal.no_such_ring
  position = @undo_position(ring) else fail Refusal.cannot_undo
  if @log[position] != seen { fail Refusal.cannot_undo }
  _ = @log.remove(position)
}

// Adds a ring at the top, and returns its id.
pub fn Pylon.add_ring(edit self, name: Str, take design: Design) -> Int {
  @rings.push(Ring { id: @next_id, name, design })
  @next_id += 1
  @next_id - 1
}

pub fn Pylon.revise_ring(edit self, id: Int, name: Str, design: Design) {
  // A design never changes under work that has been recorded.
  claim every i, ring in old @rings {
    if (old self).is_started(ring.id) { @rings[i].design == ring.design }
  }

  claim @rings.size == old @rings.size

  position = @rings.find_where(ring => ring.id == id) else fail Refusal.no_such_ring
  if @is_started(id) and @rings[position].design != design { fail Refusal.already_started }
  @rings[position] = Ring { id, name, design }
}

pub fn Pylon.remove_ring(edit self, id: Int) {
  claim @rings == (old @rings).filter(ring => ring.id != id)
  claim @log == (old @log).filter(entry => entry.ring != id)

  // No other ring loses an entry, and so none loses its rework or gets a failed wrench back.
  claim every ring in @rings { record_of(@log, ring) == record_of(old @log, ring) }

  @rings.retain(ring => ring.id != id)
  proof checks_ignore_removal(@log, id)
  prove every ring in @rings {
    record_of(@log.filter(entry => entry.ring != id), ring) == record_of(@log, ring)
  } by {
    record_ignores_removal(@log, id, ring)
  }

  @log.retain(entry => entry.ring != id)
}
