// Prints a pylon with eight rings of 120 bolts and 1,687 entries, whose eighth ring has just begun.
import json
import /site/src/rules/design { Design }
import /site/src/rules/pylon { Entry, Pylon }
import /site/src/rules/record { Check, Work }

fn main() {
  var pylon = Pylon("Large pylon")
  for number in 1..=8 {
    _ = pylon.add_ring("Ring {number}", Design { ..design.sample(), bolts: 120, wrenches: 2 })
  }

  for wrench in 0..2 {
    pylon.add(Entry {
      at: Clock.now(),
      ring: none,
      event: :checked(Check { wrench, passed: true }),
    })
  }

  for at, ring in copy pylon.rings {
    for _ in 0..if at < 7 { 4 * 60 } else { 5 } {
      step = pylon.job(ring).next_step() else panic("the ring has this many steps")
      pylon.add(Entry { at: Clock.now(), ring: ring.id, event: :worked(Work { step }) })
    }
  }

  Console.print(json.encode(pylon))
}
