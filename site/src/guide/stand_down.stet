// Asks before the crew goes on without a wrench.
import widgets/dialog
import ../rules/record { StandDown }
import ../saved
import ../words
import ./entries
import ./wrenches { CheckDialog }

pub view StandDownDialog(wrench: Size, on.close) {
  var note = ""

  fn submit() {
    entries.add_stand_down(StandDown { wrench, note: @note.trim() })
    on.close()
  }

  if saved.jobs.any(((_, job)) => job.owes_check(wrench)) {
    <CheckDialog wrench={wrench} is_out={false} is_leaving={true} on.close={on.close()}/>
  } else {
    <dialog.Dialog aria-labelledby="stand-down-title" on.close={on.close()}>
      <form on.submit={submit()}>
        <h2 id="stand-down-title">"Stand down wrench {words.letter(wrench)}?"</h2>
        <p>"Every ring goes on without it, until a good check brings it back."</p>
        <label>
          "Note (optional)" <input value={edit @note} placeholder="Where it's going, and why"/>
        </label>
        <footer>
          <button type="button" on.click={on.close()}>"Cancel"</button>
          <button class="primary">"Stand it down"</button>
        </footer>
      </form>
    </dialog.Dialog>
  }
}
