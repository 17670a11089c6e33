// The pylon, as it's saved in this browser. Other files change it only through the functions here.
import browser
import json { Json }
import router
import storage
import widgets/toasts
import ./dials
import ./example
import ./presses
import ./replacing
import ./rules/design { Design, leaves_nuts_tight }
import ./rules/kept { Kept }
import ./rules/pylon as pylons { Entry, OwnName, Pylon, Ring }
import ./rules/record { Check, Event, StandDown, StandIn, Step, Work }
import ./words

const storage_key = "pylon"

// When a slot saves over text that it couldn't read, it moves that text here.
const set_aside_key = "{storage_key}.unread"

var opened_at = Clock.now()

live store = storage.slot(
  storage_key,
  Kept(example.build(@opened_at)),
  from_text: kept.read,
  area: :unsent,
  on.outside_change: replacing.follow_other_tab(),
)

live set_aside = storage.slot(set_aside_key, "", from_text: as_written, area: :unsent)

// A nut that was seen to move. It won't move again when it's tried, so its tick has to last until
// the step is in the log, and come back if that's undone.
data Tick is Json { ring: Int, step: Step, bolt: Size }

// A change of crew may split the step or give it to other wrenches, and the tick stays on its nut.
fn Tick.is_in(self, ring: Int, step: Step) -> Bool {
  @ring == ring
    and @step.purpose == step.purpose
    and @step.force == step.force
    and step.turns.any(turn => turn.bolt == @bolt)
}

live ticks = storage.slot("ticks", List<Tick>(), area: :unsent)

pub live generation = @store.value.generation
pub live pylon = @store.value.pylon()
pub live is_unreadable = @store.is_unreadable
pub live is_unsaved = @store.has_failed
pub live has_damaged_copy = @is_unreadable or @set_aside.value != ""
pub live jobs = @pylon.rings.map(ring => (ring, @pylon.job(ring)))

task guard_unsaved_work {
  run while @is_unsaved

  await router.ask_before_leaving("The latest work isn't saved. Leave anyway?")
}

// The rings where bolts wait on a wrench's next check, with those bolts.
pub fn stakes(wrench: Size) -> List<(Text, List<Size>)> {
  @jobs
    .map(((ring, job)) => (ring.name, job.waiting_on(wrench).sorted()))
    .filter(((_, bolts)) => not bolts.is_empty())
}

pub fn bolts_waiting_on(wrench: Size) -> Int { stakes(wrench).sum(((_, bolts)) => bolts.size) }

// What pressing Done on this step would record.
pub fn work_for(ring: Int, step: Step) -> Work {
  moved = @ticks.value.filter(nut => nut.is_in(ring, step)).map(nut => nut.bolt)
  Work { step, moved: moved.sorted() }
}

pub fn tick(ring: Int, step: Step, bolt: Size, has_moved: Bool) {
  replacing.reread_or_refuse(replacing.shown) catch _ { return }
  nut = Tick { ring, step, bolt }
  @ticks.change(all => {
    all.retain(other => other.bolt != bolt or not other.is_in(ring, step))
    if has_moved { all.push(nut) }
  })
}

pub fn record_work(ring: Ring, work: Work, press: PointerEvent) {
  if presses.is_too_soon(press) or not log(ring.id, :worked(work)) { return }
  force = work.step.force else return
  for turn in work.step.turns {
    dials.note_used(turn.wrench, words.force(force, ring.design))
  }
}

pub fn record_check(check: Check) { log(none, :checked(check)) }

pub fn record_stand_down(it: StandDown) { log(none, :stood_down(it)) }

pub fn record_stand_in(ring: Int, it: StandIn) { log(ring, :stood_in(it)) }

pub fn record_replacement(ring: Int, bolt: Size) { log(ring, :replaced(bolt)) }

// Taking back a check or a replacement drops its rework too, so those are asked about first.
pub action undo(ring: Ring, press: PointerEvent) {
  skip if running

  if presses.is_too_soon(press) { return }
  entry = @pylon.undoable(ring) else return
  what = words.event(entry.event, ring.design)
  if entry.event is not :worked(_) {
    is_sure = await replacing.confirm(
      "Take this out of the record?",
      detail: "{what}. Do this only if it was entered by mistake.",
      accept: "Take it back",
      decline: "Keep it",
    )
    if not is_sure { return }
  }

  change(it => it.undo(ring.id, entry)) catch _ { return }
  if entry.event is :worked(work) {
    for bolt in work.moved { tick(ring.id, work.step, bolt, true) }
  }

  toasts.show("Taken back: {what}", duration: 3s)
  presses.ignore_for_a_moment()
}

// Adds a ring if `seen` is none. Returns the ring's id, or none if it couldn't be saved.
pub fn save_ring(seen: Ring?, name: Str, design: Design) -> Int? {
  // No screen saves a new or changed design whose rework may leave a nut slack.
  proved require leaves_nuts_tight(design) or seen?.design == design

  ring = seen else return change(it => it.add_ring(name, design)) catch _ { return none }
  change(it => it.revise_ring(ring, name, design)) catch _ { return none }
  ring.id
}

pub fn remove_ring(seen: Ring) {
  change(it => it.remove_ring(seen)) catch _ {}
}

pub fn rename(name: OwnName) {
  change(it => it.rename(name)) catch _ {}
}

pub fn start_pylon(name: Str) {
  proved require name != pylons.example_name

  replace_pylon(Pylon(name))
}

// Returns false if the pylon that was to be erased has been replaced already.
pub fn replace_pylon(pylon: Pylon) -> ignorable Bool {
  // Otherwise the save couldn't be read back, and the pylon before it would be gone for nothing.
  proved require pylons.is_sound(pylon.rings, pylon.log)

  replacing.refuse_to_erase_unseen() catch _ { return false }
  @store.set(@store.value.followed_by(pylon))
  replacing.follow_this_tab()
  @ticks.set([])
  dials.forget_all()
  true
}

pub fn read_again() { @store.read_again() }

pub fn generation_in_storage() -> Int? {
  kept.generation_in(Storage.get(:unsent, storage_key) else "")
}

pub fn damaged_copy() -> Text {
  if @is_unreadable { Storage.get(:unsent, storage_key) else "" } else { @set_aside.value }
}

pub fn discard_damaged_copy() { _ = Storage.set(:unsent, set_aside_key, none) }

fn as_written(text: Str) -> Text? { text }

// Returns false if the entry was refused.
fn log(ring: Int?, event: Event) -> ignorable Bool {
  entry = Entry { at: Clock.now(), ring, event }
  presses.ignore_for_a_moment()
  change(it => it.add(entry)) catch _ { return false }
  true
}

// Changes the pylon that's on the screen, or else says why not and fails.
fn change<R: Owned, E>(make_change: pure fn(edit Pylon) -> R fails E) -> R fails Refused {
  shown = replacing.shown
  @store.change(it => it.change(shown, make_change)) catch _ {
    replacing.explain_refusal(shown)
    fail Refused {}
  }
}

data Refused {}
