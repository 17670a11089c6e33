// Reads a pylon from its file, or from the browser's save.
part of pylon

// A Pylon's lists are empty by default, so any JSON with a name decodes as one. This has no
// defaults.
data Outline is Json { rings: List<Skipped>, log: List<Skipped>, next_id: Int }
data Skipped is Json {}

fn has_every_part(text: Str) -> Bool { json.try_decode<Outline>(text) is not none }

// Gives none unless the text is a whole pylon, whose log its rings would have accepted.
pub fn read(text: Str) -> Pylon? {
  claim if result is some(found) { is_sound(found.rings, found.log) }
  claim if json.try_decode<Pylon>(text) is some(found) and is_sound(found.rings, found.log) {
    (result == found) == has_every_part(text)
  }

  if not has_every_part(text) { return none }
  pylon = try json.try_decode<Pylon>(text)
  if pylon.log.any(entry => entry.ring is some(id) and pylon.ring(id) is none) { return none }
  for ring in pylon.rings {
    _ = pylon.replay(ring) catch _ { return none }
  }

  pylon
}
