// The pylon, as it's saved in this browser. Other files change it only through the functions here.
import browser
import router
import storage
import ./example
import ./guide/dials
import ./replacing
import ./rules/design { Design, leaves_nuts_tight }
import ./rules/kept { Kept }
import ./rules/log { is_sound }
import ./rules/pylon as pylons { Entry, OwnName, Pylon, Ring }
import ./ticks

const storage_key = "pylon"

// When a slot saves over text that it couldn't read, it moves that text here.
const set_aside_key = "{storage_key}.unread"

var opened_at = Clock.now()

live store = storage.slot(
  storage_key,
  Kept(example.build(@opened_at)),
  from_text: kept.read,
  area: :unsent,
  on.outside_change: replacing.follow_other_tab(),
)

live set_aside = storage.slot(set_aside_key, "", from_text: as_written, area: :unsent)

// This goes up whenever a tab opens a file or starts a new pylon.
pub live generation = @store.value.generation
pub live pylon = @store.value.pylon()
pub live is_unreadable = @store.is_unreadable
pub live is_unsaved = @store.has_failed
pub live has_damaged_copy = @is_unreadable or @set_aside.value != ""
pub live jobs = @pylon.rings.map(ring => (ring, @pylon.job(ring)))

task guard_unsaved_work {
  run while @is_unsaved

  await router.ask_before_leaving("The latest work isn't saved. Leave anyway?")
}

// The rings where bolts wait on a wrench's next check, with those bolts.
pub fn stakes(wrench: Size) -> List<(Text, List<Size>)> {
  @jobs
    .map(((ring, job)) => (ring.name, job.waiting_on(wrench).sorted()))
    .filter(((_, bolts)) => not bolts.is_empty())
}

pub fn bolts_waiting_on(wrench: Size) -> Int { stakes(wrench).sum(((_, bolts)) => bolts.size) }

data Refused {}

// Changes the pylon that's on the screen, or else says why not and fails.
fn change<R: Owned, E>(make_change: pure fn(edit Pylon) -> R fails E) -> R fails Refused {
  shown = replacing.shown
  @store.change(it => it.change(shown, make_change)) catch _ {
    replacing.explain_refusal(shown)
    fail Refused {}
  }
}

pub fn add_entry(entry: Entry) { change(it => it.add(entry)) }

pub fn take_back(ring: Int, seen: Entry) { change(it => it.undo(ring, seen)) }

// Adds a ring if `seen` is none. Returns the ring's id, or none if it couldn't be saved.
pub fn save_ring(seen: Ring?, name: Str, design: Design) -> Int? {
  // No screen saves a new or changed design whose rework may leave a nut slack.
  proved require leaves_nuts_tight(design) or seen?.design == design

  ring = seen else return change(it => it.add_ring(name, design)) catch _ { return none }
  change(it => it.revise_ring(ring, name, design)) catch _ { return none }
  ring.id
}

pub fn remove_ring(seen: Ring) {
  change(it => it.remove_ring(seen)) catch _ {}
}

pub fn rename(name: OwnName) {
  change(it => it.rename(name)) catch _ {}
}

pub fn start_pylon(name: Str) {
  proved require name != pylons.example_name

  replace_pylon(Pylon(name))
}

// Returns false if the pylon that was to be erased has been replaced already.
pub fn replace_pylon(pylon: Pylon) -> ignorable Bool {
  // Otherwise the save couldn't be read back, and the pylon before it would be gone for nothing.
  proved require is_sound(pylon.rings, pylon.log)

  replacing.refuse_to_erase_unseen() catch _ { return false }
  @store.set(@store.value.followed_by(pylon))
  replacing.follow_this_tab()
  ticks.forget_all()
  dials.forget_all()
  true
}

// replacing.stet uses these two to find out what this tab hasn't heard.
pub fn read_again() { @store.read_again() }

pub fn generation_in_storage() -> Int? {
  kept.generation_in(Storage.get(:unsent, storage_key) else "")
}

pub fn damaged_copy() -> Text {
  if @is_unreadable { Storage.get(:unsent, storage_key) else "" } else { @set_aside.value }
}

pub fn discard_damaged_copy() { _ = Storage.set(:unsent, set_aside_key, none) }

fn as_written(text: Str) -> Text? { text }
