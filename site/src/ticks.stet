// The ticks on nuts that were seen to move in a final circuit. A nut won't move again when it's
// tried, so its tick has to last until the step is in the log, and come back if that's undone.
import json { Json }
import storage
import ./replacing
import ./rules/record { Step, Work }

data Tick is Json { ring: Int, step: Step, bolt: Size }

// A change of crew may split the step or give it to other wrenches, and the tick stays on its nut.
fn Tick.is_in(self, ring: Int, step: Step) -> Bool {
  @ring == ring
    and @step.purpose == step.purpose
    and @step.force == step.force
    and step.turns.any(turn => turn.bolt == @bolt)
}

live stored = storage.slot("ticks", List<Tick>(), area: :unsent)

// What pressing Done on this step would record.
pub fn work_for(ring: Int, step: Step) -> Work {
  moved = @stored.value.filter(nut => nut.is_in(ring, step)).map(nut => nut.bolt)
  Work { step, moved: moved.sorted() }
}

pub fn set(ring: Int, step: Step, bolt: Size, has_moved: Bool) {
  replacing.reread_or_refuse(replacing.shown) catch _ { return }
  nut = Tick { ring, step, bolt }
  @stored.change(all => {
    all.retain(other => other.bolt != bolt or not other.is_in(ring, step))
    if has_moved { all.push(nut) }
  })
}

pub fn bring_back(ring: Int, undone: Work) {
  for bolt in undone.moved { set(ring, undone.step, bolt, true) }
}

pub fn forget_all() { @stored.set([]) }
