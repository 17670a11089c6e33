// All that has been done to a ring, newest first.
import browser
import icons { Icon }
import extra/data_table { DataTable, column }
import ../rules/job { Job }
import ../rules/pylon { Ring }
import ../saved
import ./rows

pub view RecordSheet(ring: Ring, job: Job) {
  live entries = saved.pylon.entries_of(ring)
  live columns = [
    column("number", "No.", searchable: false),
    column("at", "Time", searchable: false),
    column("stage", "Stage", filter: true, searchable: false),
    column("wrenches", "Wrenches", sortable: false),
    column("what", "What", sortable: false, cell_class: "wrap"),
    column("outcome", "Outcome", sortable: false, cell_class: "wrap"),
  ]
  live table = data_table.table(
    rows.of(job, @entries),
    row => "{row.number}",
    @columns,
    default_sort: "-number",
  )

  fn download() {
    Files.download(File([rows.spreadsheet(job, @entries)], "{saved.pylon.name} - {ring.name}.csv"))
  }

  <div class="sheet">
    <DataTable table={@table} label="Record" empty="Nothing has been done to this ring yet.">
      view cell(row, field) {
        <span class.danger={row.is_trouble and field == "outcome"}>
          {@table.cell_text(row, field)}
        </span>
      }
      view buttons() {
        <button on.click={download()}><Icon name={icons.download}/>"Download CSV"</button>
      }
    </DataTable>
  </div>
}
