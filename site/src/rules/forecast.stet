// The rework that's still to come. One bolt's steps depend on what's done before them, so this
// plays a copy of the job forward.
import ./job { Job }
import ./record { Check, Event, Step, Work }

// The steps that the guide will give for the reopened bolts, if nothing else goes wrong. With no
// wrench at work, it supposes that the first comes back.
pub fn rework(job: Job) -> List<Step> {
  var ahead = copy job, steps = List<Step>()
  for wrench in job.out_wrenches { play(edit ahead, :checked(Check { wrench, passed: true })) }
  if job.has_none_at_work() {
    play(edit ahead, :checked(Check { wrench: 0, passed: true }))
  }

  while not ahead.reworks.is_empty() {
    step = ahead.next_step() else panic("there's rework, and no wrench is out")
    play(edit ahead, :worked(Work { step }))
    steps.push(step)
  }

  steps
}

// The steps that a bolt would get if it were replaced now.
pub fn replacement(job: Job, bolt: Size) -> List<Step> {
  require bolt < job.design.bolts

  var ahead = copy job
  play(edit ahead, :replaced(bolt))
  rework(ahead).filter(step => step.purpose is :rework(item) and item.bolt == bolt)
}

fn play(edit job: Job, event: Event) {
  job.add(event) catch _ {
    panic("a job accepts its next step, and its own bolts and wrenches")
  }
}
