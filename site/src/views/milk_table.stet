import fields
import extra/data_table
import ../rules/bottle { Bottle }
import ../rules/milk

// No entry has this id.
const total_id = 0

pub data Row { id: Int, bottle: Text, made: Int, drunk: Int, discarded: Int, remaining: Int }
pub Row is fields.Fields

fn row(id: Int, label: Str, bottles: [Bottle]) -> Row {
  milk.Account { made, drunk, discarded, remaining } = milk.account(bottles)
  Row { id, bottle: label, made, drunk, discarded, remaining }
}

fn amount_column(field: Str, label: Str) -> data_table.Column {
  data_table.column(field, label, sortable: false, numeric: true)
}

pub view MilkTable(bottles: List<Bottle>) {
  live rows = bottles.map(it => row(it.id(), "{it.number}", [it])) + [row(total_id, "All", bottles)]
  live columns = [
    data_table.column("bottle", "Bottle", sortable: false),
    amount_column("made", "Made"),
    amount_column("drunk", "Drunk"),
    amount_column("discarded", "Discarded"),
    amount_column("remaining", "Left"),
  ]
  live table = data_table.table(@rows, it => "{it.id}", @columns, is_paged: false)

  <data_table.Table table={@table} label="Milk, in ml" class="snug-table" cards={false}>
    view cell(shown, field) {
      text = @table.cell_text(shown, field)
      if shown.id == total_id { <strong>{text}</strong> } else { {text} }
    }
  </data_table.Table>
}
