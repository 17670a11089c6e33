// One whole pass on a sheet, to read ahead or to print and take up the pylon.
import fields
import icons { Icon }
import extra/data_table { column }
import ../drawing/nuts { Nut }
import ../drawing/plan { Plan }
import ../rules/job { Job }
import ../rules/order { Order }
import ../rules/pattern { Turn }
import ../words

data Row { step: Int, spacing: Text }
Row is fields.Fields

pub view OrderSheet(job: Job) {
  live usual = Order(job.design.bolts, job.team)
  live wrenches = @usual.planned.filled_places.map(place => job.wrench_in(place))
  live letters = @wrenches.map(wrench => words.letter(wrench))
  live columns = columns_for(@letters)
  live rows =
    List.filled_by(@usual.ahead.size, i => Row { step: i + 1, spacing: spacing(@usual, i) })

  live table = data_table.table(@rows, row => "{row.step}", @columns, query: data_table.Query {
    page_size: pattern.max_bolts,
  })

  <div class="sheet order">
    <div class="stack">
      <Plan
        arcs={@wrenches}
        nuts={List.filled(job.design.bolts, Nut.waiting)}
        traced={@usual.ahead}
        now={job.staffed(@usual.ahead[0])}
        on.pick={}
      />
      <p>
        "Follow this order once at each force: "
        <b>{job.design.forces.map(force => words.force(force, job.design)).join(", then ")}</b>
        ". Repeat it at the last force until no nut moves. Bolts count clockwise from above."
      </p>
      if job.order.done + job.order.ahead != @usual.ahead {
        <p class="alert warning">
          "The crew changed after {words.round(job.round, job.design)} began, so finish that from the guide."
        </p>
      }
      <button class="outlined" on.click={Window.print()}>
        <Icon name={icons.printer}/>"Print"
      </button>
    </div>
    <data_table.Table table={@table} label="Order of bolts" cards={false}>
      view cell(row, field) {
        if @letters.find(field) is some(at) {
          wrench = @wrenches[at]
          match job.staffed(@usual.ahead[row.step - 1]).first_where(turn => turn.wrench == wrench) {
            some(turn) => <b data-wrench={wrench}>"{turn.bolt + 1}"</b>
            none => <span class="muted">"rests"</span>
          }
        } else {
          {@table.cell_text(row, field)}
        }
      }
    </data_table.Table>
  </div>
}

fn columns_for(letters: [Text]) -> List<data_table.Column> {
  var columns: List<data_table.Column> = [column("step", "Step", sortable: false)]
  for letter in letters {
    columns.push(
      column(
        letter,
        if letters.size > 4 { letter } else { "Wrench {letter}" },
        numeric: true,
        has_data: false,
      )
    )
  }

  if letters.size > 1 {
    columns.push(column("spacing", "Bolts apart", sortable: false, numeric: true))
  }

  columns
}

// How far each wrench of a step is from the next one round.
fn spacing(usual: Order, step: Int) -> Text {
  bolts = usual.ahead[step].map(turn => Int(turn.bolt))
  if bolts.size == 1 { return "alone" }
  List
    .filled_by(bolts.size, i => "{(bolts[(i + 1) % bolts.size] - bolts[i]).floor_mod(usual.bolts)}")
    .join(" · ")
}
