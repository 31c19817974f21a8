// The tries at the chosen beach, newest first.
import browser
import fields
import extra/data_table
import ./beach_view { ClothesPeg }
import ../goals { Peg, meters_for, meters_text, wins }
import ../progress
import ../replay
import ../tries { Try }
import ../workshop

// A table's rows can't hold a board, so each finds its try by number.
data Row { number: Int }
Row is fields.Fields

live listed = replay.tries.newest_first()

live columns = [
  data_table.column("number", "Try", sortable: false, cell_class: "try-number"),
  data_table.column("distance", "Distance", cell_class: "try-distance", has_data: false),
  data_table.column("headline", "How it ended", cell_class: "try-headline", has_data: false),
  data_table.column("pegs", "Pegs", cell_class: "try-pegs", has_data: false),
  data_table.column("buttons", "Actions", cell_class: "try-buttons", has_data: false),
]

fn rebuild(row: Try) {
  workshop.replace_design(row.design)
  replay.leave()

  // On a phone, the list is a long way below the picture.
  window.scroll_to(0, 0)
}

pub view TryList() {
  live rows = @listed.map(row => Row { number: row.number })
  live table = data_table.table(@rows, row => "{row.number}", @columns)

  <section class="card tries" aria-label="Your tries">
    <h2>"Your tries"</h2>
    if @listed.is_empty() {
      <p>"Each board that you launch here is listed once its result shows."</p>
    } else {
      <data_table.Table table={@table} label="Tries at {progress.beach.label}" cards={false}>
        view cell(record, field) {
          row = @listed.first_where(it => it.number == record.number) else return
          match field {
            "number" => "Try {row.number}"
            "distance" => "{meters_text(row.centimeters)}"
            "headline" => "{row.verdict.headline}"
            "pegs" => <Pegs row={row}/>
            else => <Buttons row={row}/>
          }
        }
      </data_table.Table>
    }
  </section>
}

view Pegs(row: Try) {
  for peg in Peg.all {
    if wins(progress.beach, peg, row.design, row.centimeters) {
      <span>
        <ClothesPeg is_won={true}/>
        if peg == :dare { "Dare" } else { "{meters_for(progress.beach, peg)} m" }
      </span>
    }
  }
}

view Buttons(row: Try) {
  <button class="small" aria-label="Rebuild try {row.number}" on.click={rebuild(row)}>
    "Rebuild"
  </button>
  <button
    class="small"
    aria-label="Compare try {row.number}"
    aria-pressed={replay.tries.pinned == row.number}
    on.click={replay.compare(row)}
  >
    "Compare"
  </button>
}
