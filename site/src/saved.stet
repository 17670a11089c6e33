// The pylon, as it's saved in this browser. Other files change it only through the functions here.
import browser
import json { Json }
import router
import storage
import widgets/dialog
import widgets/toasts
import ./dials
import ./example
import ./presses
import ./rules/design { Design, leaves_nuts_tight }
import ./rules/kept { Kept }
import ./rules/pylon as pylons { Entry, OwnName, Pylon, Ring }
import ./rules/record { Check, Event, StandDown, StandIn, Step, Work }
import ./words

const storage_key = "pylon"

// When a slot saves over text that it couldn't read, it moves that text here.
const set_aside_key = "{storage_key}.unread"

var opened_at = Clock.now()

live store = storage.slot(
  storage_key,
  Kept(example.build(@opened_at)),
  from_text: kept.read,
  area: :unsent,
  on.outside_change: follow_other_tab(),
)

// This goes up whenever a tab opens a file or starts a new pylon. Every dialog closes then, so
// one that's open is about this generation's pylon. Only `confirm`'s stays up, and it checks.
pub var generation = @store.value.generation

live set_aside = storage.slot(set_aside_key, "", from_text: as_written, area: :unsent)

// A nut that was seen to move. It won't move again when it's tried, so its tick has to last until
// the step is in the log, and come back if that's undone.
data Tick is Json { ring: Int, step: Step, bolt: Size }

// A change of crew may split the step or give it to other wrenches, and the tick stays on its nut.
fn Tick.is_in(self, ring: Int, step: Step) -> Bool {
  @ring == ring
    and @step.purpose == step.purpose
    and @step.force == step.force
    and step.turns.any(turn => turn.bolt == @bolt)
}

live ticks = storage.slot("ticks", List<Tick>(), area: :unsent)

pub live pylon = @store.value.pylon()
pub live is_unreadable = @store.is_unreadable
pub live is_unsaved = @store.has_failed
pub live has_damaged_copy = @is_unreadable or @set_aside.value != ""
pub live jobs = @pylon.rings.map(ring => (ring, @pylon.job(ring)))

task guard_unsaved_work {
  run while @is_unsaved

  await router.ask_before_leaving("The latest work isn't saved. Leave anyway?")
}

// The rings where bolts wait on a wrench's next check, with those bolts.
pub fn stakes(wrench: Size) -> List<(Text, List<Size>)> {
  @jobs
    .map(((ring, job)) => (ring.name, job.waiting_on(wrench).sorted()))
    .filter(((_, bolts)) => not bolts.is_empty())
}

pub fn bolts_waiting_on(wrench: Size) -> Int { stakes(wrench).sum(((_, bolts)) => bolts.size) }

// What pressing Done on this step would record.
pub fn work_for(ring: Int, step: Step) -> Work {
  moved = @ticks.value.filter(nut => nut.is_in(ring, step)).map(nut => nut.bolt)
  Work { step, moved: moved.sorted() }
}

pub fn tick(ring: Int, step: Step, bolt: Size, has_moved: Bool) {
  if not check_still_kept(@generation) { return }
  nut = Tick { ring, step, bolt }
  @ticks.change(all => {
    all.retain(other => other.bolt != bolt or not other.is_in(ring, step))
    if has_moved { all.push(nut) }
  })
}

pub fn record_work(ring: Ring, work: Work, press: PointerEvent) {
  if presses.is_too_soon(press) or not log(ring.id, :worked(work)) { return }
  force = work.step.force else return
  for turn in work.step.turns {
    dials.note_used(turn.wrench, words.force(force, ring.design))
  }
}

pub fn record_check(check: Check) { log(none, :checked(check)) }

pub fn record_stand_down(it: StandDown) { log(none, :stood_down(it)) }

pub fn record_stand_in(ring: Int, it: StandIn) { log(ring, :stood_in(it)) }

pub fn record_replacement(ring: Int, bolt: Size) { log(ring, :replaced(bolt)) }

// Taking back a check or a replacement drops its rework too, so those are asked about first.
pub action undo(ring: Ring, press: PointerEvent) {
  skip if running

  if presses.is_too_soon(press) { return }
  entry = @pylon.undoable(ring) else return
  what = words.event(entry.event, ring.design)
  if entry.event is not :worked(_) {
    is_sure = await confirm(
      "Take this out of the record?",
      detail: "{what}. Do this only if it was entered by mistake.",
      accept: "Take it back",
      decline: "Keep it",
    )
    if not is_sure { return }
  }

  change(it => it.undo(ring.id, entry)) catch _ { return }
  if entry.event is :worked(work) {
    for bolt in work.moved { tick(ring.id, work.step, bolt, true) }
  }

  toasts.show("Taken back: {what}", duration: 3s)
  presses.ignore_for_a_moment()
}

// Adds a ring if `seen` is none. Returns the ring's id, or none if it couldn't be saved.
pub fn save_ring(seen: Ring?, name: Str, design: Design) -> Int? {
  // No screen saves a new or changed design whose rework may leave a nut slack.
  proved require leaves_nuts_tight(design) or seen?.design == design

  ring = seen else return change(it => it.add_ring(name, design)) catch _ { return none }
  change(it => it.revise_ring(ring, name, design)) catch _ { return none }
  ring.id
}

pub fn remove_ring(seen: Ring) {
  change(it => it.remove_ring(seen)) catch _ {}
}

pub fn rename(name: OwnName) {
  change(it => it.rename(name)) catch _ {}
}

pub fn start_pylon(name: Str) {
  proved require name != pylons.example_name

  replace_pylon(Pylon(name))
}

// Returns false if the pylon that was to be erased has been replaced already.
pub fn replace_pylon(pylon: Pylon) -> ignorable Bool {
  // Otherwise the save couldn't be read back, and the pylon before it would be gone for nothing.
  proved require pylons.is_sound(pylon.rings, pylon.log)

  // A tab with unsaved work doesn't follow the others, so this asks storage itself.
  if kept.generation_in(Storage.get(:unsent, storage_key) else "") is some(latest)
      and latest > @generation {
    say_replaced()
    return false
  }

  @store.set(@store.value.followed_by(pylon))
  @generation = @store.value.generation
  @ticks.set([])
  dials.forget_all()
  true
}

pub fn damaged_copy() -> Text {
  if @is_unreadable { Storage.get(:unsent, storage_key) else "" } else { @set_aside.value }
}

pub fn discard_damaged_copy() { _ = Storage.set(:unsent, set_aside_key, none) }

// Asks before something is lost. A yes doesn't count if the pylon has been replaced meanwhile.
pub fn confirm(
  title: Str,
  detail: Str = "",
  accept: Str,
  decline: Str? = none,
  is_destructive: Bool = true,
) -> Bool {
  asked_of = @generation
  is_sure = await dialog.confirm(
    title,
    detail: detail,
    accept: accept,
    decline: decline,
    is_destructive: is_destructive,
  )
  is_sure and check_still_kept(asked_of)
}

fn as_written(text: Str) -> Text? { text }

// Returns false if the entry was refused.
fn log(ring: Int?, event: Event) -> ignorable Bool {
  entry = Entry { at: Clock.now(), ring, event }
  presses.ignore_for_a_moment()
  change(it => it.add(entry)) catch _ { return false }
  true
}

// Changes the pylon that's on the screen, or else says why not and fails.
fn change<R: Owned, E>(make_change: pure fn(edit Pylon) -> R fails E) -> R fails Refused {
  shown = @generation
  @store.change(it => it.change(shown, make_change)) catch _ {
    // The page offers only what the rules allow, so another tab must have got there first.
    if check_still_kept(shown) {
      toasts.show(
        "That wasn't saved, because the pylon has just changed in another tab.",
        kind: :error,
      )
    }

    fail Refused {}
  }
}

data Refused {}

// Says so if the pylon that was `shown` has been replaced, though this tab may not have heard yet.
fn check_still_kept(shown: Int) -> Bool {
  @store.read_again()
  if @store.value.generation == shown { return true }
  say_replaced()
  false
}

fn follow_other_tab() {
  if @generation == @store.value.generation { return }
  @generation = @store.value.generation

  // A press that's still on its way was aimed at the last pylon.
  presses.ignore_those_so_far()
  if Window.find("dialog[open]", "open").is_empty() { return }
  say_replaced()

  // A press that's meant for the question mustn't land on the step behind it.
  presses.ignore_for_a_moment()
}

// The message stays up, since nobody may be looking at this tab.
action say_replaced() {
  skip if running

  _ = await toasts.show_with_button(
    "The pylon was replaced in another tab, so what was under way here changes nothing.",
    "OK",
    kind: :warning,
    duration: 0s,
  )
}
