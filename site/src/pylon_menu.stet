// What can be done to the pylon as a whole: naming it, starting afresh, and moving it as a file.
import browser
import icons { Icon }
import json
import unicode
import uploads
import widgets/dialog
import widgets/menus
import widgets/toasts
import ./replacing
import ./rules/pattern { max_wrenches }
import ./rules/pylon as pylons { OwnName }
import ./saved
import ./words

type Question = rename | start_new | open_file

live asking = replacing.closing_dialog<Question>()

// `on.replace` says that another pylon has taken this one's place.
pub view PylonMenu(on.replace) {
  <menus.Menu class="outlined icon" aria-label="Pylon menu">
    view label() { <Icon name={icons.ellipsis}/> }
    <menus.MenuItem on.click={@asking.open(:rename)}>"Rename…"</menus.MenuItem>
    <menus.MenuItem on.click={download()}>"Download this pylon"</menus.MenuItem>
    <menus.MenuItem on.click={@asking.open(:open_file)}>"Open a pylon file…"</menus.MenuItem>
    <menus.MenuItem on.click={@asking.open(:start_new)}>"Start a new pylon…"</menus.MenuItem>
  </menus.Menu>
  match @asking.subject {
    some(:rename) if saved.pylon.is_example() => <ExampleDialog/>
    some(:rename) => <NameDialog
      title="Rename the pylon"
      start={saved.pylon.name}
      on.name={saved.rename(value)}
    />
    some(:start_new) => {
      <NameDialog
        title="Start a new pylon"
        start=""
        on.name={
          saved.start_pylon(value)
          on.replace()
        }
      >
        <ReplaceWarning/>
      </NameDialog>
    }
    some(:open_file) => <OpenDialog on.open={on.replace()}/>
    none => {}
  }
}

// Says when the pylon on the screen isn't saved, or isn't the person's own.
pub view PylonNotice() {
  if saved.is_unsaved {
    <p class="notice danger" role="alert">
      <span>
        "This browser couldn't save the latest work, which will be lost when the page closes."
      </span>
      <button class="small outlined" on.click={download()}>"Download this pylon now"</button>
    </p>
  }

  if saved.has_damaged_copy { <DamageNotice/> }
  if saved.pylon.is_example() {
    <p class="notice">
      <span>
        "This is an example, with made-up forces. Its checks are made up too. Do a step, click a bolt to replace it, or fail a wrench."
      </span>
      <button class="small outlined" on.click={@asking.open(:start_new)}>
        "Start your own pylon"
      </button>
    </p>
  }
}

view DamageNotice() {
  action discard() {
    skip if running

    is_sure = await replacing.confirm(
      "Discard the damaged copy?",
      detail: "It may hold the only record of that pylon, and can't be brought back.",
      accept: "Discard",
      decline: "Keep it",
    )
    if is_sure { saved.discard_damaged_copy() }
  }

  <p class="notice danger" role="alert">
    <span>"A pylon that was saved in this browser is damaged, and can't be shown."</span>
    <button class="small outlined" on.click={download_damaged()}>
      "Download the damaged copy"
    </button>
    if not saved.is_unreadable {
      <button class="small outlined" on.click={discard()}>"Discard the damaged copy"</button>
    }
  </p>
}

fn download() {
  Files.download(File([json.encode(saved.pylon)], "{saved.pylon.name}.json"))
}

fn download_damaged() {
  Files.download(File([saved.damaged_copy()], "damaged pylon.json"))
}

view ExampleDialog() {
  <dialog.Dialog aria-labelledby="example-title" on.close={@asking.close()}>
    <div class="stack">
      <h2 id="example-title">"The example can't be renamed"</h2>
      <p>"Its wrench checks are made up, and under another name they would count as real ones."</p>
      <footer class="row">
        <button class="end" on.click={@asking.close()}>"Cancel"</button>
        <button class="primary" on.click={@asking.open(:start_new)}>"Start your own pylon"</button>
      </footer>
    </div>
  </dialog.Dialog>
}

view NameDialog(title: Str, start: Text, on.name: OwnName, children: view()) {
  var typed = start
  live name = OwnName.of(unicode.trim(@typed))

  <dialog.Dialog aria-label={title} on.close={@asking.close()}>
    <form
      on.submit={
        on.name(@name else return)
        @asking.close()
      }
    >
      <h2>{title}</h2>
      <label>
        "Pylon name" <input autofocus placeholder="Red line, tower 14" value={edit @typed}/>
      </label>
      if @name is none {
        <p class="danger" role="alert">"That's the example's name. Choose another."</p>
      }
      children()
      <footer>
        <button type="button" on.click={@asking.close()}>"Cancel"</button>
        <button class="primary" disabled={@name is none or @name == ""}>"Save"</button>
      </footer>
    </form>
  </dialog.Dialog>
}

view ReplaceWarning() {
  live loose_ends = List.filled_by(max_wrenches, wrench => loose_end(wrench)).filter_map(it => it)

  <p>
    "This browser holds one pylon, so “{saved.pylon.name}” and its record will be erased. "
    <button type="button" class="link" on.click={download()}>"Download it first"</button>
  </p>
  if not @loose_ends.is_empty() {
    <ul class="loose-ends">
      for line in @loose_ends { <li>{line}</li> }
    </ul>
  }
}

// What the next pylon won't know about this wrench.
fn loose_end(wrench: Size) -> Text? {
  letter = words.letter(wrench)
  if saved.pylon.failed_last_check(wrench) {
    return "Wrench {letter} failed its check, and is out of use."
  }

  bolts = saved.bolts_waiting_on(wrench)
  if bolts == 0 { return none }
  "{bolts.with_noun("bolt waits", "bolts wait")} on wrench {letter}'s check. Check it before it leaves."
}

view OpenDialog(on.open) {
  var problem = ""

  action open(file: File) {
    restart if running

    text = await replacing.read_file(file) catch _ { return }
    if pylons.read(text else "") is some(pylon) {
      if not saved.replace_pylon(pylon) { return }
      toasts.show("Opened {pylon.name}", kind: :success)
      await on.open()
      @asking.close()
    } else {
      @problem =
        "That isn't a pylon file, or its record doesn't follow its design. Nothing was changed."
    }
  }

  <dialog.Dialog aria-label="Open a pylon file" on.close={@asking.close()}>
    <div class="stack">
      <h2>"Open a pylon file"</h2>
      <ReplaceWarning/>
      <p class="danger" role="alert">{@problem}</p>
      <footer class="row">
        <button class="end" on.click={@asking.close()}>"Cancel"</button>
        <uploads.FileButton
          class="primary"
          accept=".json"
          multiple={false}
          on.files={open(value.first() else return)}
        >
          "Choose a file"
        </uploads.FileButton>
      </footer>
    </div>
  </dialog.Dialog>
}
