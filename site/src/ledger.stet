// The figures on the trays, as a table that a screen reader can read too.
import fields
import extra/data_table
import ./assay { Tally }
import ./counter
import ./wording { name_of_tray, title_of, with_arrow }

data Row { tray: Text, expected: Text, range: Text, invented: Count, drawn: Count }
data Count { text: Text, is_flagged: Bool }

pub Row is fields.Fields
pub Count is fields.Fields

const columns = [
  data_table.column("tray", "Tray", sortable: false),
  data_table.column("expected", "Expected", sortable: false, numeric: true),
  data_table.column("range", "Chance range", sortable: false, numeric: true),
  data_table.column("invented.text", "Class", sortable: false, numeric: true),
  data_table.column("drawn.text", "Page", sortable: false, numeric: true),
]

live rows = {
  invented = counter.invented.tallies_for(counter.sorting)
  drawn = counter.drawn.tallies_for(counter.sorting)
  List.filled_by(invented.size, at => row_for(invented[at], drawn[at]))
}

// The two batches are twins, so one chance range serves for both.
fn row_for(invented: Tally, drawn: Tally) -> Row {
  Row {
    tray: name_of_tray(invented.pile.tray, counter.range),
    expected: invented.chance.map(chance => chance.expected.to_fixed(1)) else "–",
    range: invented.chance.map(chance => "{chance.low} to {chance.high}") else "Not judged",
    invented: count_for(invented),
    drawn: count_for(drawn),
  }
}

fn count_for(tally: Tally) -> Count {
  if not counter.is_revealed { return Count { text: "…", is_flagged: false } }
  Count { text: with_arrow(tally.count(), tally.lean()), is_flagged: tally.lean() is not none }
}

pub view Ledger() {
  live table = data_table.table(@rows, row => row.tray, columns)

  <section class="panel" aria-label="Ledger">
    <h2>"Ledger: {title_of(counter.sorting).lower_ascii()}"</h2>
    <data_table.Table table={@table} label="Coins in each tray" cards={false}>
      view cell(row, field) {
        match field {
          "invented.text" => <CountCell count={row.invented}/>
          "drawn.text" => <CountCell count={row.drawn}/>
          else => <span>{@table.cell_text(row, field)}</span>
        }
      }
    </data_table.Table>
  </section>
}

view CountCell(count: Count) {
  <span class.flagged={count.is_flagged}>{count.text}</span>
}
