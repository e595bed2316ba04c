// The figures on the trays, as a table that a screen reader can read too.
import fields
import extra/data_table
import ./assay { Lean, Tally }
import ./counter
import ./wording { arrow_for, name_of_tray, title_of }

data Row { tray: Text, expected: Text, range: Text, invented: Text, drawn: Text }
pub Row is fields.Fields

const columns = [
  data_table.column("tray", "Tray", sortable: false),
  data_table.column("expected", "Expected", sortable: false, numeric: true),
  data_table.column("range", "Chance range", sortable: false, numeric: true),
  data_table.column("invented", "Class", sortable: false, numeric: true),
  data_table.column("drawn", "Page", sortable: false, numeric: true),
]

live rows = {
  invented = counter.invented.tallies_for(counter.sorting)
  drawn = counter.drawn.tallies_for(counter.sorting)
  List.filled_by(invented.size, at => row_for(invented[at], drawn[at]))
}

// The two batches are twins, so one chance range serves for both.
fn row_for(invented: Tally, drawn: Tally) -> Row {
  Row {
    tray: name_of_tray(invented.pile.tray, counter.range),
    expected: invented.chance.map(chance => chance.expected.to_fixed(1)) else "–",
    range: invented.chance.map(chance => "{chance.low} to {chance.high}") else "Not judged",
    invented: describe_count(invented),
    drawn: describe_count(drawn),
  }
}

fn describe_count(tally: Tally) -> Text {
  if not counter.is_revealed { return "…" }
  "{arrow_for(tally.lean())}{tally.count()}"
}

pub view Ledger() {
  live table = data_table.table(@rows, row => row.tray, columns)

  <section class="panel" aria-label="Ledger">
    <h2>"Ledger: {title_of(counter.sorting).lower_ascii()}"</h2>
    <data_table.Table table={@table} label="Coins in each tray" cards={false}>
      view cell(row, field) {
        text = @table.cell_text(row, field)
        is_flagged = Lean.all.any(lean => text.starts_with(arrow_for(lean)))
        <span class.flagged={is_flagged}>{text}</span>
      }
    </data_table.Table>
  </section>
}
