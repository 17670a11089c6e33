// A crew for tests, which does as the guide says.
import ./design { Design }
import ./job { Job }
import ./pattern { BoltCount, WrenchCount }
import ./pylon { Entry, Pylon }
import ./record { Check, Event, Step, Work }

// The sample's passes are at 400, 900 and 1400.
pub fn start(bolts: BoltCount, wrenches: WrenchCount) -> Job {
  Job(Design { ..design.sample(), bolts, wrenches })
}

pub fn next(job: Job) -> Step { job.next_step() else panic("there's no step to do") }

pub fn work(edit job: Job, steps: Int) {
  for _ in 0..steps { job.add(:worked(Work { step: next(job) })) }
}

// Does the next step, in which the first of its nuts turns.
pub fn move_nut(edit job: Job) {
  step = next(job)
  job.add(:worked(Work { step, moved: [step.turns[0].bolt] }))
}

pub fn bolts_of(step: Step) -> List<Int> { step.turns.map(turn => Int(turn.bolt)) }

pub fn check(edit job: Job, wrench: Size, passed: Bool) {
  job.add(:checked(Check { wrench, passed }))
}

pub fn waiting(job: Job) -> List<Int> { job.reworks.map(item => Int(item.bolt)) }

// Does some steps of rework, and gives the bolt and the force of each.
pub fn rework_steps(edit job: Job, steps: Int) -> List<(Int, Int?)> {
  var done = List<(Int, Int?)>()
  for _ in 0..steps {
    step = next(job)
    done.push((step.turns[0].bolt, step.force.map(force => Int(force))))
    work(edit job, 1)
  }

  done
}

pub fn log(edit pylon: Pylon, ring: Int?, event: Event) {
  pylon.add(Entry { at: Clock.now(), ring, event })
}

pub fn pass_checks(edit pylon: Pylon, wrenches: Size) {
  for wrench in 0..wrenches {
    log(edit pylon, none, :checked(Check { wrench, passed: true }))
  }
}

pub fn job_of(pylon: Pylon, id: Int) -> Job { pylon.job(pylon.ring(id) else panic("no such ring")) }

pub fn work_on(edit pylon: Pylon, id: Int, steps: Int) {
  for _ in 0..steps {
    log(edit pylon, id, :worked(Work { step: next(job_of(pylon, id)) }))
  }
}
