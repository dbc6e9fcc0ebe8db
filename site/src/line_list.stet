// A lot's lines, as they were typed.
import calls
import fields
import icons { Icon }
import extra/data_table
import ../../share/lot { KeptLine }
import ../../share/statement { ShownLot }
import ./line_forms { LineEditor }
import ./lot_saves

data NumberedLine { number: Int, kept: KeptLine }
NumberedLine is fields.Fields

pub view LineList(lot: ShownLot) {
  live is_open = lot.sealed_on is none
  live rows =
    List.filled_by(lot.lines.size, i => NumberedLine { number: i + 1, kept: lot.lines[i] })
  live columns = line_columns().filter(column => @is_open or not column.is_actions)
  live table = data_table.table(@rows, row => "{row.kept.id}", @columns)
  var correcting_id: Int? = none

  <data_table.Table
    table={@table}
    label="Lines"
    class="lines"
    cards={false}
    empty="There are no lines yet."
  >
    view cell(row, field) {
      match field {
        "number" => <span class="muted">"{row.number}"</span>
        "measurements" => "{row.kept.line.title()}"
        "count" => "{row.kept.line.count}"
        else => <LineButtons
          lot_id={lot.version.id}
          row={row}
          on.correct={@correcting_id = row.kept.id}
        />
      }
    }
  </data_table.Table>
  <data_table.Footer table={@table}/>
  if @is_open and lot.lines.first_where(it => it.id == @correcting_id) is some(kept) {
    <LineEditor lot_id={lot.version.id} kept={kept} on.close={@correcting_id = none}/>
  }
}

view LineButtons(lot_id: Text, row: NumberedLine, on.correct) {
  live decision = calls.deciding_on(row.kept)

  <button class="ghost icon" aria-label="Correct line {row.number}" on.click={on.correct()}>
    <Icon name={icons.pencil}/>
  </button>
  <button
    class="ghost icon danger"
    aria-label="Remove line {row.number}"
    on.click={await lot_saves.remove_line(lot_id, @decision.seen)}
  >
    <Icon name={icons.trash_2}/>
  </button>
}

fn line_columns() -> List<data_table.Column> {
  [
    data_table.column("number", "Line", width: 64),
    data_table.column("measurements", "Width × height", has_data: false),
    data_table.column("count", "Count", numeric: true, has_data: false),
    data_table.actions_column("Changes", width: 96),
  ]
}
