// What the wrenches' dials are known to be at, going by the cards in all of this device's tabs. The
// log can't say, since a dial may be turned for a step that's then undone or put off.
//
// A dial's setting, such as "400 N·m", is stored when a step is done at it. A card that asks for
// another removes it, which the other tabs hear of even if storage is full.
import storage
import tab
import ./rules/pattern { max_wrenches }

const prefix = "dial/"

var stored = read_settings()
live other_tabs = storage.watch(prefix, on.outside_change: @stored = read_settings())

// A tab that's frozen hears nothing from the others.
task catch_up {
  run while tab.visible

  @stored = read_settings()
}

// The wrenches that have done a step in this tab since it last told them anything. A page that has
// just loaded has none, since a dial may have been turned while it was closed.
var used_here = Set<Size>()

pub fn is_at(wrench: Size, setting: Str) -> Bool {
  @used_here.has(wrench) and @stored[wrench] == setting
}

// Whether another tab may be counting on a different setting.
pub fn is_at_another(wrench: Size, setting: Str) -> Bool {
  @stored[wrench] is some(other) and other != setting
}

// A card says to set the wrench, and its worker may or may not have done so yet.
pub fn note_told(wrench: Size, setting: Str) {
  _ = @used_here.swap_remove(wrench)
  @stored = read_settings()
  if is_at_another(wrench, setting) { store(wrench, none) }
}

pub fn note_used(wrench: Size, setting: Str) {
  // If the card said nothing, the step is no news about the dial.
  if is_at(wrench, setting) { return }
  @used_here.add(wrench)
  store(wrench, setting)
}

pub fn forget_all() {
  for wrench in 0..max_wrenches { store(wrench, none) }
}

fn store(wrench: Size, setting: Str?) {
  _ = Storage.set(:local, "{prefix}{wrench}", setting)
  @stored = read_settings()
}

fn read_settings() -> List<Text?> {
  List.filled_by(max_wrenches, wrench => Storage.get(:local, "{prefix}{wrench}"))
}
