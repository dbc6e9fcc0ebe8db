// Every place where a larger tree appears to hold less wood than a smaller one.
import fields
import extra/data_table
import ../../share/cells { VolumeTable }
import ../../share/measures { CubicMeters }
import ../../share/sizes { TreeSize }
import ../../src/volumes
import ./figure_views { FigureText, SizeLink }
import ./shell { Shell }

data Reversal { larger: TreeSize, smaller: TreeSize, shortfall: CubicMeters }
Reversal is fields.Fields

view SuspiciousScreen() at "/suspicious" in Shell {
  live current = await Server.volumes.current()
  live reversals = reversals_in(@current)
  live columns = [
    data_table.column("larger.width", "Larger size", width: 120),
    data_table.column("larger_figure", "Holds only", has_data: false),
    data_table.column("smaller.width", "Smaller size"),
    data_table.column("smaller_figure", "Yet holds", has_data: false),
    data_table.column("shortfall", "Short by"),
  ]
  live table = data_table.table(
    @reversals,
    it => "{it.larger.title()} {it.smaller.title()}",
    @columns,
    default_sort: "-shortfall",
  )

  <title>"Suspicious figures"</title>
  <main class="flow">
    <hgroup>
      <h1>"Suspicious figures"</h1>
      <p>
        "In each pair, a larger tree appears to hold less wood. Either figure may be wrong. A small shortfall often goes as more trees are measured, and a large one suggests a mistaken entry."
      </p>
    </hgroup>
    <data_table.Table
      table={@table}
      label="Suspicious pairs"
      empty="No larger size holds less wood than a smaller one."
    >
      view cell(pair, field) {
        match field {
          "larger.width" => <SizeLink size={pair.larger}/>
          "larger_figure" => <FigureText cell={@current.cell(pair.larger)} is_flag_given={true}/>
          "smaller.width" => <SizeLink size={pair.smaller}/>
          "smaller_figure" => <FigureText cell={@current.cell(pair.smaller)} is_flag_given={true}/>
          else => <strong class="danger">"{pair.shortfall} m³"</strong>
        }
      }
    </data_table.Table>
    <data_table.Footer table={@table}/>
  </main>
}

fn reversals_in(current: VolumeTable) -> List<Reversal> {
  flagged = current.cells.filter(cell => cell.is_suspicious)
  flagged.flat_map(larger => flagged.filter_map(smaller => {
    larger.shortfall_from(smaller)
      .map(shortfall => Reversal { larger: larger.size, smaller: smaller.size, shortfall })
  }))
}
