import ../rules/crew
import ../rules/pattern { WrenchCount }

type Act = work(steps: u8) | replace(bolt: u8) | check(wrench: u8, passed: Bool)
type Acts = List<Act> where it.size <= 30

test "the rework that a record lists as to do is just what the guide goes on to give" (
  wrenches: WrenchCount,
  acts: Acts,
) {
  var job = crew.start(max(wrenches, 4), wrenches)
  for act in acts {
    match act {
      :work(steps) => for _ in 0..steps % 6 {
        if job.next_step() is not none { crew.work(edit job, 1) }
      }
      :replace(bolt) => job.add(:replaced(bolt % job.design.bolts))
      :check(wrench, passed) => crew.check(edit job, wrench % wrenches, passed)
    }
  }

  listed = to_do(job)
  for wrench in 0..wrenches { crew.check(edit job, wrench, true) }
  before = job.record.size
  while not job.reworks.is_empty() { crew.work(edit job, 1) }
  expect listed == job.record[before..]
}
