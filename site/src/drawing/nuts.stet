// How each nut of a ring is shown.
import ../rules/job { Job }

// A nut that's `waiting` was tightened in an earlier round, and this one hasn't reached it yet.
pub type Nut = loose | waiting | visited | reopened | settled

pub fn of(job: Job) -> List<Nut> { List.filled_by(job.design.bolts, bolt => nut(job, bolt)) }

fn nut(job: Job, bolt: Int) -> Nut {
  if job.reworks.any(item => item.bolt == bolt) { return :reopened }
  if job.is_settled() { return :settled }
  if job.is_visited_this_round(bolt) { return :visited }
  if job.round == 0 { :loose } else { :waiting }
}
