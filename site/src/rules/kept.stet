// The one pylon that a browser keeps. A line's towers are alike, and a pylon's own file may be
// opened again, so only a count can tell the pylon that someone was shown from one that came after.
import format
import json { Json }
import ./log { is_sound }
import ./pylon as pylons { Pylon }

pub data Replaced {}

// It's saved as the pylon's file with one more field, so that the two can't be saved apart.
pub type Kept { pub readonly generation: Int = 0, contents: format.Flat<Pylon> }

pub Kept is Json { is_saved = true }

pub fn Kept.new(take pylon: Pylon) -> Kept { Kept { contents: format.Flat(pylon) } }

pub fn Kept.pylon(self) -> read Pylon { @contents.value }

data Stamp is Json { generation: Int = 0 }

pub fn generation_in(text: Str) -> Int? { json.try_decode<Stamp>(text)?.generation }

pub fn read(text: Str) -> Kept? {
  claim if result is some(kept) { is_sound(kept.pylon().rings, kept.pylon().log) }

  Kept { generation: try generation_in(text), contents: format.Flat(try pylons.read(text)) }
}

// This is the only way to edit the pylon. `shown` is the generation that the person was looking at.
pub fn Kept.change<R: Owned, E>(
  edit self,
  shown: Int,
  make_change: pure fn(edit Pylon) -> R fails E,
) -> R fails E | Replaced {
  claim @generation == old @generation
  claim if shown != @generation { fails and identical(self, old self) }

  if shown != @generation { fail Replaced {} }
  make_change(edit @contents.value)
}

// Whatever was aimed at this pylon or an earlier one is refused by the next, even if it's the same.
pub fn Kept.followed_by(self, take pylon: Pylon) -> Kept {
  claim result.generation > @generation and result.pylon() == pylon

  Kept { generation: @generation + 1, contents: format.Flat(pylon) }
}
