// What choosing a stand-in does to its own ring, and to the others.
import ./job { Job }
import ./log { is_open, record_of }
import ./pylon { Entry, Pylon, Ring }
import ./record { Event, StandIn, is_check }
import ./replay { advanced }

// A stand-in leaves the ring with the work that it would have if the place's own wrench had come
// back. Only the place's holder differs, and `Job.next_step` gives each turn to that.
pub proof fn is_like_coming_back(job: Job, it: StandIn, chosen: Event, passed: Event) {
  require chosen == :stood_in(it) and is_check(passed, it.place, true)
  claim if advanced(job, chosen) is some(lent) and advanced(job, passed) is some(back) {
    lent.round == back.round
      and lent.order == back.order
      and lent.team == back.team
      and lent.reworks == back.reworks
      and lent.holders == back.holders.with_item_at(it.place, it.wrench)
  }
}

// Choosing a stand-in changes no other ring's steps.
pub proof fn leaves_other_rings(before: Pylon, after: Pylon, entry: Entry, ring: Ring) {
  require after.log == before.log + [entry] and entry.event is :stood_in(_)
  require entry.ring != ring.id
  claim if before.job(ring) returns was {
    if after.job(ring) returns now { now == was and after.next_step(now) == before.next_step(was) }
  }

  pylon.record_grows(before.log, entry, ring)
  events = record_of(before.log, ring)
  prove is_open(after.log, ring.design, events) == is_open(before.log, ring.design, events)
}
