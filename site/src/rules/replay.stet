// Works out a ring's job from its record, one event at a time.
import ./design { Design }
import ./job { Job }
import ./record { Event }

pub fn job_from(design: Design, record: [Event]) -> Job {
  claim succeeds == is_replayable(design, record)
  claim if succeeds { result.design == design and result.record == record }
  claim if succeeds { job_after(design, record) == result }

  var job = Job(design)
  for at, event in record {
    invariant job.design == design and job.record == record[..at]
    invariant job_after(design, record[..at]) == job and is_replayable(design, record[..at])

    job.add(event)
  }

  job
}

// Whether the guide would have accepted each of these events in its turn.
pub spec fn is_replayable(design: Design, record: [Event]) -> Bool {
  every at, event in record { can_follow(design, record[..at], event) }
}

pub spec fn can_follow(design: Design, record: [Event], event: Event) -> Bool {
  if job_after(design, record) is some(job) { job.accepts(event) } else { true }
}

pub spec fn job_after(design: Design, record: [Event]) -> Job? {
  claim if result is some(job) { job.design == design and job.record == record }

  last = record.last() else return started(design)
  advanced(try job_after(design, record[..record.size - 1]), last)
}

// A proof can't call code that edits a job, so it goes through these two.
pub fn started(design: Design) -> Job? { Job(design) }

pub fn advanced(job: Job, event: Event) -> Job? {
  var next = copy job
  next.add(event) catch _ { return none }
  next
}
