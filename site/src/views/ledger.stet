// Each suitor that the keeper sent for, with what was promised and what came.
import fields
import extra/data_table
import ../reign
import ../rules/stud_book { Match }

data Row { year: Text, suitor: Text, painter: Text, promised: Int, delivered: Int }
Row is fields.Fields

fn row_for(entry: Match) -> Row {
  (_, theirs) = entry.sides(:ours)
  sitting = entry.sitting_of(theirs)
  Row {
    year: "{entry.year}",
    suitor: "{reign.name_of(theirs.dog)} of {theirs.house.title()}",
    painter: theirs.painter.surname,
    promised: reign.game.points_for(reign.picture(sitting, false).looks),
    delivered: reign.game.points_for(theirs.dog.looks),
  }
}

pub view Ledger() {
  live columns = [
    data_table.column("year", "Year"),
    data_table.column("suitor", "Suitor"),
    data_table.column("painter", "Painter"),
    data_table.column("promised", "As painted", numeric: true),
    data_table.column("delivered", "In the flesh", numeric: true),
  ]
  live rows = reign.game.book.pedigree(:ours).map(entry => row_for(entry))
  live table = data_table.table(@rows, row => row.year, @columns)

  <data_table.Table table={@table} label="Your matches" class="ledger"/>
}
