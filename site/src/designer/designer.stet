// The form in which a ring is designed.
import icons { Icon }
import router
import unicode
import widgets/dialog
import ../drawing/nuts { Nut }
import ../drawing/plan { Plan }
import ../replacing
import ../rules/design { Cause, Unit }
import ../rules/pattern { Pattern }
import ../rules/pylon { Ring }
import ../saved
import ./draft { Draft, DraftPass }
import ./steps { Steps }

// `ring` is none for a new ring. `on.save` gets the id of the ring that was saved.
pub view Designer(ring: Ring?, start: Draft, is_locked: Bool, on.save: Int, on.close) {
  var typed = start

  // The ring as it was when the form was filled in from it.
  var seen = ring
  live locked = if is_locked { @seen?.design } else { none }
  live problem = @typed.problem(locked: @locked)

  task guard_changes {
    run while @typed != start

    await router.ask_before_leaving("Discard your changes?")
  }

  fn save() {
    design = @typed.design(locked: @locked) catch _ { return }
    on.save(saved.save_ring(@seen, unicode.trim(@typed.name), design) else return)
  }

  action close() {
    skip if running

    if @typed == start
        or await replacing.confirm(
          "Discard your changes?",
          accept: "Discard",
          decline: "Keep editing",
          is_destructive: false,
        ) {
      await on.close()
    }
  }

  action remove(named: Ring) {
    skip if running

    is_sure = await replacing.confirm(
      "Remove {named.name}?",
      detail: "Its design and its record are erased, and can't be brought back.",
      accept: "Remove",
    )
    if is_sure {
      saved.remove_ring(named)
      await on.close()
    }
  }

  <dialog.AlertDialog class="designer" aria-labelledby="designer-title" on.close={close()}>
    <form on.submit={save()}>
      <h2 id="designer-title">
        if ring is none { "Design a new ring" } else { "Design of {start.name}" }
      </h2>
      if is_locked {
        <p class="alert">"Work on this ring has begun, so only its name can be changed."</p>
      }
      <div class="basics">
        <div class="stack">
          <label>"Name" <input value={edit @typed.name}/></label>
          <fieldset disabled={is_locked}>
            <div class="counts">
              <label>"Bolts" <input inputmode="numeric" value={edit @typed.bolts}/></label>
              <label>"Wrenches" <input inputmode="numeric" value={edit @typed.wrenches}/></label>
              <label>
                "Force is"
                <select value={edit @typed.unit}>
                  for unit in Unit.all { <option value={unit.name}>{unit.label}</option> }
                </select>
              </label>
            </div>
            <Passes passes={edit @typed.passes} unit={@typed.unit}/>
          </fieldset>
        </div>
        if @typed.pattern() is some(pattern) { <Preview pattern={pattern}/> }
      </div>
      <Steps
        steps={edit @typed.after_replacement}
        cause={Cause.replaced_bolt}
        is_locked={is_locked}
      />
      <Steps
        steps={edit @typed.after_failed_check}
        cause={Cause.faulty_wrench}
        is_locked={is_locked}
      />
      <footer>
        if ring is some(it) {
          <button type="button" class="ghost" on.click={remove(it)}>
            <Icon name={icons.trash}/>"Remove ring"
          </button>
        }
        <p class="danger" role="status">{@problem else ""}</p>
        <button type="button" on.click={close()}>"Cancel"</button>
        <button class="primary" disabled={@problem is not none}>"Save"</button>
      </footer>
    </form>
  </dialog.AlertDialog>
}

view Passes(edit passes: List<DraftPass>, unit: Unit) {
  <div class="passes" tabindex="-1">
    for i, pass in @passes key pass.id {
      <div class="pass">
        <span>"Pass {i + 1}"</span>
        <div class="input">
          <input
            inputmode="numeric"
            aria-label="Force of pass {i + 1}"
            value={edit @passes[i].force}
          />
          <span>{unit.symbol}</span>
        </div>
        <button
          type="button"
          class="ghost icon"
          aria-label="Remove pass {i + 1}"
          disabled={@passes.size == 1}
          on.click={_ = @passes.remove(i)}
        >
          <Icon name={icons.x}/>
        </button>
      </div>
    }
    <div>
      <button type="button" class="small" on.click={draft.add_pass(edit @passes)}>
        <Icon name={icons.plus}/>"Add a pass"
      </button>
    </div>
  </div>
}

view Preview(pattern: Pattern) {
  <figure>
    <Plan
      arcs={List.filled_by(pattern.wrenches, wrench => Size(wrench))}
      nuts={List.filled(pattern.bolts, Nut.waiting)}
      traced={pattern.steps}
      now={pattern.steps[0]}
      on.pick={}
    />
    <figcaption>
      "{pattern.steps.size.with_noun("step", "steps")} in each pass. {spacing(pattern)}"
    </figcaption>
  </figure>
}

fn spacing(pattern: Pattern) -> Text {
  (gap, left_over) = (pattern.bolts / pattern.wrenches, pattern.bolts % pattern.wrenches)
  if pattern.wrenches == 1 { return "The wrench crosses the ring in a star." }
  if left_over == 0 {
    return "The wrenches stay exactly {gap.with_noun("bolt", "bolts")} apart."
  }

  "The wrenches stay {gap} or {gap + 1} bolts apart, and the last step needs only {left_over} of them."
}
