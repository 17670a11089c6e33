// The pylon that a first visit shows, partway through a morning's work.
import ./rules/design { Design }
import ./rules/pylon { Entry, Pylon, example_name }
import ./rules/record { Check, Event, Work }

type Morning { pylon: Pylon, clock: Moment }

pub fn build(now: Moment) -> Pylon {
  var morning = Morning { pylon: Pylon(example_name), clock: now - 4h }
  morning.play() catch _ { panic("the example follows the guide") }
  morning.pylon
}

fn Morning.play(edit self) {
  base = @pylon.add_ring("Base", ring_of(32, 4, [600, 1400, 2100]))
  lower = @pylon.add_ring("Lower joint", ring_of(28, 3, [400, 900, 1400]))
  _ = @pylon.add_ring("Upper joint", ring_of(24, 2, [400, 900, 1400]))
  _ = @pylon.add_ring("Crossarm", ring_of(12, 1, [300, 650]))

  @check_wrenches(4)
  @work(base, 11)
  @log(base, :replaced(16))
  @work(base, 20)
  @work(base, 1, moves_nut: true)
  @work(base, 13)
  @check_wrenches(4)

  @work(lower, 10)
  @check_wrenches(3)
  @work(lower, 4)
}

fn ring_of(bolts: Int, wrenches: Int, take forces: List<design.Force>) -> Design {
  Design { ..design.sample(), bolts, wrenches, forces }
}

fn Morning.work(edit self, id: Int, steps: Int, moves_nut: Bool = false) {
  for _ in 0..steps {
    ring = @pylon.ring(id) else panic("the ring was just added")
    step = @pylon.job(ring).next_step() else panic("the ring has this many steps")
    moved: List<Size> = if moves_nut { [step.turns[0].bolt] } else { [] }
    @log(id, :worked(Work { step, moved }))
  }
}

fn Morning.check_wrenches(edit self, wrenches: Size) {
  for wrench in 0..wrenches { @log(none, :checked(Check { wrench, passed: true })) }
}

fn Morning.log(edit self, ring: Int?, event: Event) {
  @clock += 3m
  @pylon.add(Entry { at: @clock, ring, event })
}
