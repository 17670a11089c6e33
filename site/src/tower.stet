// The pylon from the side, with a button at each of its rings.
import icons { Icon }
import ./drawing/scenery { Head, Valley }
import ./rules/job { Job }
import ./saved
import ./words

pub view Tower(chosen: Int?, on.choose: Int, on.add) {
  <nav class="tower" aria-label="Rings">
    <Head/>
    <ul>
      for (ring, job) in saved.jobs key ring.id {
        <li data-tone={tone(job)}>
          <button
            class="plain"
            aria-current={if ring.id == chosen { "true" }}
            on.click={on.choose(ring.id)}
          >
            <b>{ring.name}</b>
            " "
            <small>{status(job, saved.pylon.is_started(ring.id))}</small>
          </button>
        </li>
      }
      <li class="add">
        <button class="plain" on.click={on.add()}><Icon name={icons.plus}/>"Add a ring"</button>
      </li>
    </ul>
    <Valley/>
  </nav>
}

fn status(job: Job, is_started: Bool) -> Text {
  if not is_started { return "Not started" }
  if job.is_finished() { return "Finished" }
  if job.is_settled() { return "Closing checks" }
  reopened = Set.of(job.reworks.map(item => item.bolt)).size
  if reopened > 0 { return "{reopened.with_noun("bolt", "bolts")} to rework" }
  if not job.held_up_by().is_empty() or job.has_none_at_work() { return "Waiting for a wrench" }

  "{words.round(job.round, job.design)}, step {job.order.done.size + 1} of {job.step_count()}"
}

fn tone(job: Job) -> Literal {
  if job.is_finished() { "good" } else if job.reworks.is_empty() { "plain" } else { "bad" }
}
