// What the guide says when there's no bolt to turn.
import icons { Icon }
import ../rules/job { Job }
import ../saved
import ../words
import ./banner { Banner }

pub view Halt(job: Job, on.check: Size, on.stand_down: Size) {
  force = words.force(job.design.force_in(job.round), job.design)

  if job.is_finished() {
    <Banner
      data-tone="good"
      place="Every bolt is at {force}"
      title="Ring finished"
      detail="No nut moved in the last circuit, and each wrench that worked in it has passed a check since."
    >
      <Icon name={icons.badge_check} class="seal"/>
    </Banner>
  } else if job.is_settled() {
    wrench = job.unchecked_wrenches().first() else return
    <Banner
      place="No nut moved in the last circuit"
      title="Closing checks"
      detail="The ring is finished once each wrench has passed a check."
    >
      // An earlier stand-in can be out without having stopped the ring.
      if job.out_wrenches.has(wrench) {
        <WaysOn wrench={wrench} on.check={on.check(wrench)} on.stand_down={on.stand_down(wrench)}/>
      } else {
        <CheckButton wrench={wrench} on.click={on.check(wrench)}/>
      }
    </Banner>
  } else if job.held_up_by().first() is some(wrench) {
    <Banner
      data-tone="bad"
      place="Wrench {words.letter(wrench)} failed its check"
      title="Stop work"
      detail="{reopened(job)} Work goes on when this wrench or a spare has passed a check, or it's stood down."
    >
      <WaysOn wrench={wrench} on.check={on.check(wrench)} on.stand_down={on.stand_down(wrench)}/>
    </Banner>
  } else if job.has_none_at_work() {
    all = List.filled_by(job.design.wrenches, wrench => Int(wrench))
    <Banner
      place="{words.capitalized(words.wrenches(all))} {if all.size == 1 { "is" } else { "are" }} stood down"
      title="No wrench at work"
      detail={
        if saved.pylon.idle_wrenches(job).is_empty() {
          "No idle wrench can stand in. Work goes on when one of this ring's has passed a check."
        } else {
          "Work goes on when one of this ring's wrenches has passed a check, or you choose a stand-in from the list."
        }
      }
    >
      <CheckButton wrench={0} on.click={on.check(0)}/>
    </Banner>
  } else {
    unchecked = saved.pylon.opening_checks(job)
    wrench = unchecked.first() else return
    <Banner
      place={words.capitalized(words.wrenches(unchecked.map(it => Int(it))))}
      title="Opening checks"
      detail="A wrench has to pass a check on this pylon before its first bolt."
    >
      <WaysOn wrench={wrench} on.check={on.check(wrench)} on.stand_down={on.stand_down(wrench)}/>
    </Banner>
  }
}

view WaysOn(wrench: Size, on.check, on.stand_down) {
  <p class="ways-on">
    <CheckButton wrench={wrench} on.click={on.check()}/>
    <button class="outlined" on.click={on.stand_down()}>
      "Go on without {words.letter(wrench)}"
    </button>
  </p>
}

view CheckButton(wrench: Size, on.click) {
  <button class="primary large" on.click={on.click()}>
    <Icon name={icons.gauge}/>"Check {words.letter(wrench)}"
  </button>
}

fn reopened(job: Job) -> Text {
  bolts = job.reworks.filter(item => item.cause == :faulty_wrench).map(item => item.bolt)
  if bolts.is_empty() { return "No bolt of this ring is reopened." }
  "The rework is on {words.bolt_runs(bolts.sorted())}."
}
