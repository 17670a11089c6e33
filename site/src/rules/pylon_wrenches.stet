// What a pylon knows about its wrenches, and no one ring can.
part of pylon

// The wrenches that are at work on this job, and have neither passed a check nor tightened a bolt
// on any ring.
pub fn Pylon.opening_checks(self, job: Job) -> List<Size> {
  claim every wrench: Size {
    result.has(wrench) == (job.holders.has(wrench) and needs_opening_check(@log, wrench))
  }

  claim result.is_empty() == is_open(@log, job.design, job.record)

  var wrenches = List<Size>()
  for wrench in job.at_work() {
    is_known = @log.any(entry => match entry.event {
      :checked(check) => check.wrench == wrench and check.passed
      :worked(work) =>
        work.step.force is not none and work.step.turns.any(turn => turn.wrench == wrench)
      :replaced(_) | :stood_down(_) | :stood_in(_) => false
    })

    if not is_known { wrenches.push(wrench) }
  }

  wrenches
}

// Such a wrench is either out or stood down. This reads the log, since no ring may use it any more.
pub fn Pylon.failed_last_check(self, wrench: Size) -> Bool {
  last =
    @log.last_where(entry => entry.event is :checked(it) and it.wrench == wrench) else return false
  last.event is :checked(check) and not check.passed
}

pub fn Pylon.is_stood_down(self, wrench: Size) -> Bool {
  claim result == is_stood_down_in_log(@log, wrench)

  var is_down = false
  for entry in @log {
    match entry.event {
      :stood_down(it) if it.wrench == wrench => is_down = true
      :checked(check) if check.wrench == wrench and check.passed => is_down = false
      else => {}
    }
  }

  is_down
}

// Nothing but a good check can be entered for a wrench that's stood down. A job doesn't refuse
// these itself, so that a ring can be added to any log that has been read.
fn Pylon.is_barred(self, event: Event) -> Bool {
  claim result == any wrench: Size {
    is_stood_down_in_log(@log, wrench)
      and (is_check(event, wrench, false) or stands_down(event, wrench))
  }

  match event {
    :checked(check) => not check.passed and @is_stood_down(check.wrench)
    :stood_down(it) => @is_stood_down(it.wrench)
    else => false
  }
}

// The wrenches that could stand in on this job's ring, if it had an empty place.
pub fn Pylon.idle_wrenches(self, job: Job) -> List<Size> {
  claim every wrench: Size {
    result.has(wrench)
      == (job.can_borrow(wrench) and any ring in @rings { wrench < ring.design.wrenches })
  }

  List
    .filled_by(max_wrenches, wrench => Size(wrench))
    .filter(wrench => job.can_borrow(wrench) and @is_in_a_design(wrench))
}

fn Pylon.is_in_a_design(self, wrench: Size) -> Bool {
  @rings.any(ring => wrench < ring.design.wrenches)
}
