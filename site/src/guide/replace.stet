// Asks which bolt to replace, and shows the steps that will be inserted.
import widgets/dialog
import ../rules/forecast
import ../rules/job { Job }
import ../rules/pylon { Ring }
import ../words
import ./entries

// `picked` is the bolt that was clicked in the drawing, if one was.
pub view ReplaceDialog(ring: Ring, job: Job, picked: Size?, on.close) {
  var number: Int? = picked.map(bolt => bolt + 1)
  live bolt: Size? = if @number is some(it) and 1 <= it <= job.design.bolts {
    Size(it - 1)
  } else {
    none
  }

  fn submit() {
    entries.add_replacement(ring.id, @bolt else return)
    on.close()
  }

  <dialog.Dialog aria-labelledby="replace-title" on.close={on.close()}>
    <form on.submit={submit()}>
      <h2 id="replace-title">"Replace a bolt"</h2>
      <label>"Bolt number" <input inputmode="numeric" autofocus value={edit @number}/></label>
      if @bolt is some(bolt) {
        <p>"These steps go into the record, and come before the pass goes on:"</p>
        <ol class="inserted">
          for i, step in forecast.replacement(job, bolt) key i {
            <li>{words.step(step, job.design)}</li>
          }
        </ol>
      } else {
        <p class="muted">"This ring's bolts are numbered from 1 to {job.design.bolts}."</p>
      }
      <footer>
        <button type="button" on.click={on.close()}>"Cancel"</button>
        <button class="primary" disabled={@bolt is none}>"Replace it"</button>
      </footer>
    </form>
  </dialog.Dialog>
}
