// The designer's rework steps for one cause, to write and put in order.
import icons { Icon }
import extra/sortable { Sortable }
import ../rules/design { Action, Cause }
import ./draft { DraftStep }

table heading(cause: Cause) -> Str {
  :replaced_bolt => "When a bolt is replaced"
  :faulty_wrench => "For each bolt that a failed check reopens"
}

pub view Steps(edit steps: List<DraftStep>, cause: Cause, is_locked: Bool) {
  <fieldset class="steps" data-cause={cause} disabled={is_locked}>
    <legend>{heading(cause)}</legend>
    <Sortable
      items={@steps}
      id={step => step.id}
      name={step => step.instruction}
      label={heading(cause)}
      by_handle_only
      on.move={value.apply(edit @steps, step => step.id)}
    >
      view row(step) {
        at = @steps.find_where(it => it.id == step.id) else return
        <Step
          step={edit @steps[at]}
          number={at + 1}
          cause={cause}
          on.remove={@steps.retain(it => it.id != step.id)}
        />
      }
    </Sortable>
    <div class="row">
      <button type="button" class="small" on.click={draft.add_step(edit @steps)}>
        <Icon name={icons.plus}/>"Add a step"
      </button>
      <small class="muted">"A percentage is of the force that the bolt had reached."</small>
    </div>
  </fieldset>
}

view Step(edit step: DraftStep, number: Int, cause: Cause, on.remove) {
  <div class="step">
    <input
      class="instruction"
      aria-label="Instruction for step {number}"
      value={edit @step.instruction}
    />
    <select aria-label="Action for step {number}" value={edit @step.action}>
      for choice in Action.all if cause == :replaced_bolt or choice.shift == 0 {
        <option value={choice.name}>{choice.label}</option>
      }
    </select>
    <div class="share">
      if @step.action == :tighten {
        <div class="input">
          <input
            inputmode="numeric"
            aria-label="Percentage for step {number}"
            value={edit @step.percent}
          />
          <span>"%"</span>
        </div>
      }
    </div>
    <button
      type="button"
      class="ghost icon"
      aria-label="Remove step {number}"
      on.click={on.remove()}
    >
      <Icon name={icons.x}/>
    </button>
  </div>
}
