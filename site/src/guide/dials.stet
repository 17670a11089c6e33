// The "Set to 400 N·m" on a worker's card. It's left off only when the wrench's dial is known to be
// at the step's setting, and `is_known_at` says what it takes to know that.
import storage
import tab
import ../rules/design { Force, Unit }
import ../rules/pattern { max_wrenches }
import ../rules/pylon { Entry, Ring }
import ../rules/record { Step }
import ../saved
import ../words

// What a step needs a dial to be at. A worker is told afresh on each ring.
data Setting { ring: Int, force: Force, unit: Unit }

fn Setting.new(ring: Ring, force: Force) -> Setting {
  Setting { ring: ring.id, force, unit: ring.design.unit }
}

fn Setting.reading(self) -> Text { words.force_in(@force, @unit) }

// What each wrench's dial reads, going by the cards in all of this device's tabs. A reading is
// stored when a step is done at it. A card that asks for another removes it, which the other tabs
// hear of even if storage is full.
var readings = stored_readings()
live other_tabs = storage.watch(prefix, on.outside_change: @readings = stored_readings())

// The wrenches that have done a step in this tab since it last told them anything.
var used_here = Set<Size>()

// This takes three witnesses, since each sees something that the others miss.
// - This tab has to have seen the wrench used, as a dial may be turned while the page is closed.
// - Only the cards know that a dial was turned for a step that was then undone or put off.
// - Only the log knows which ring the wrench was on, and of a check, which may leave it anywhere.
fn is_known_at(wrench: Size, setting: Setting) -> Bool {
  @used_here.has(wrench)
    and @readings[wrench] == setting.reading()
    and was_last_used_at(saved.pylon.log, wrench, setting)
}

// Whether the wrench's last use in the log was at this setting, with no check of it since.
fn was_last_used_at(log: [Entry], wrench: Size, setting: Setting) -> Bool {
  for entry in reverse log {
    match entry.event {
      :checked(check) if check.wrench == wrench => return false
      :worked(work) if work.step.turns.any(turn => turn.wrench == wrench) => {
        if work.step.force is some(force) {
          return entry.ring == setting.ring and force == setting.force
        }
      }
      else => {}
    }
  }

  false
}

// Whether another tab may be counting on a different reading.
fn reads_otherwise(wrench: Size, setting: Setting) -> Bool {
  @readings[wrench] is some(other) and other != setting.reading()
}

pub view SetTo(ring: Ring, wrench: Size, force: Force) {
  live setting = Setting(ring, force)
  live is_set = is_known_at(wrench, @setting)

  // A card that's in sight goes on telling its worker, whatever is done in another tab.
  live is_overruled = tab.visible and reads_otherwise(wrench, @setting)

  task note_telling {
    run while not @is_set
    restart on @setting, @is_overruled

    note_told(wrench, @setting)
  }

  if not @is_set { <strong class="reset">"Set to {@setting.reading()}"</strong> }
}

// A card says to set the wrench, and its worker may or may not have done so yet.
fn note_told(wrench: Size, setting: Setting) {
  _ = @used_here.swap_remove(wrench)
  @readings = stored_readings()
  if reads_otherwise(wrench, setting) { store(wrench, none) }
}

// The step has just been logged, so its workers have done as their cards said.
pub fn note_done(ring: Ring, step: Step) {
  setting = Setting(ring, step.force else return)
  for turn in step.turns {
    // If the card said nothing, the step is no news about the dial.
    if is_known_at(turn.wrench, setting) { continue }
    @used_here.add(turn.wrench)
    store(turn.wrench, setting.reading())
  }
}

pub fn forget_all() {
  for wrench in 0..max_wrenches { store(wrench, none) }
}

// A tab that's frozen hears nothing from the others.
task catch_up {
  run while tab.visible

  @readings = stored_readings()
}

const prefix = "dial/"

fn store(wrench: Size, reading: Str?) {
  _ = Storage.set(:local, "{prefix}{wrench}", reading)
  @readings = stored_readings()
}

fn stored_readings() -> List<Text?> {
  List.filled_by(max_wrenches, wrench => Storage.get(:local, "{prefix}{wrench}"))
}
