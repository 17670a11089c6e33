// What the guide's buttons put into the log, and what Undo takes out.
import browser
import widgets/toasts
import ../presses
import ../replacing
import ../rules/pylon { Entry, Ring }
import ../rules/record { Check, Event, StandDown, StandIn, Work }
import ../saved
import ../ticks
import ../words
import ./dials

pub fn add_work(ring: Ring, work: Work, press: PointerEvent) {
  if presses.is_too_soon(press) or not log(ring.id, :worked(work)) { return }
  dials.note_done(ring, work.step)
}

pub fn add_check(check: Check) { log(none, :checked(check)) }

pub fn add_stand_down(it: StandDown) { log(none, :stood_down(it)) }

pub fn add_stand_in(ring: Int, it: StandIn) { log(ring, :stood_in(it)) }

pub fn add_replacement(ring: Int, bolt: Size) { log(ring, :replaced(bolt)) }

// Returns false if the entry was refused.
fn log(ring: Int?, event: Event) -> ignorable Bool {
  entry = Entry { at: Clock.now(), ring, event }
  presses.ignore_for_a_moment()
  saved.add_entry(entry) catch _ { return false }
  true
}

// Taking back a check or a replacement drops its rework too, so those are asked about first.
pub action undo(ring: Ring, press: PointerEvent) {
  skip if running

  if presses.is_too_soon(press) { return }
  entry = saved.pylon.undoable(ring) else return
  what = words.event(entry.event, ring.design)
  if entry.event is not :worked(_) {
    is_sure = await replacing.confirm(
      "Take this out of the record?",
      detail: "{what}. Do this only if it was entered by mistake.",
      accept: "Take it back",
      decline: "Keep it",
    )
    if not is_sure { return }
  }

  saved.take_back(ring.id, entry) catch _ { return }
  if entry.event is :worked(work) { ticks.bring_back(ring.id, work) }
  toasts.show("Taken back: {what}", duration: 3s)
  presses.ignore_for_a_moment()
}
