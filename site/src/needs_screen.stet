// The sizes to look out for at the next felling.
import fields
import extra/data_table { DataTable, FilterOption }
import ../../share/cells { VolumeTable }
import ../../share/plan { Need }
import ../../share/sizes { Bounds, TreeSize }
import ../../src/account
import ../../src/volumes
import ./figure_views { FigureText, SizeLink }
import ./shell { Shell }

// The search reads a row's fields, and not what's drawn.
data Wanted { size: TreeSize, title: Text, need: Need, trees_to_go: Int }
Wanted is fields.Fields

view NeedsScreen() at "/to-measure" in Shell {
  live current = await Server.volumes.current()
  live is_forester = await Server.account.is_forester()
  live wanted = wanted_in(@current)
  live columns = need_columns()
  live table = data_table.table(@wanted, row => row.title, @columns)

  <title>"Sizes to measure"</title>
  <main class="flow">
    <header>
      <hgroup>
        <h1>"Sizes to measure"</h1>
        <p>
          "Look out for these when you fell. The aim is {@current.plan.trees_wanted.with_noun("tree", "trees")} of each size."
        </p>
      </hgroup>
      if @is_forester {
        <a class="button" href="/to-measure/plan">"Change the plan"</a>
      }
    </header>
    <dl class="stats">
      for need in Need.all {
        <div><dt>{need.label}</dt><dd>"{@wanted.count(row => row.need == need)}"</dd></div>
      }
    </dl>
    <DataTable table={@table} label="Sizes to measure" empty="Every size has enough trees.">
      view cell(row, field) {
        match field {
          "size.width" => <SizeLink size={row.size}/>
          "range" => "{range_of(row.size)}"
          "need" => <span class="badge {row.need.tone}">{row.need.label}</span>
          "figure" => <FigureText
            cell={@current.cell(row.size)}
            is_flag_given={row.need is :recheck}
          />
          else => "{row.trees_to_go}"
        }
      }
    </DataTable>
  </main>
}

fn wanted_in(current: VolumeTable) -> List<Wanted> {
  wanted = current.cells.filter_map(cell => current.plan.need_for(cell).map(need => {
    Wanted {
      size: cell.size,
      title: cell.size.title(),
      need,
      trees_to_go: current.plan.trees_to_go(cell),
    }
  }))

  wanted.sorted_by(row => (Int(row.need), row.size.width, row.size.height))
}

fn need_columns() -> List<data_table.Column> {
  needs = Need.all.map(need => FilterOption { value: need.name, label: need.label })
  [
    data_table.column("size.width", "Size", width: 120, also_shows: ["title"]),
    data_table.column("range", "Any tree of", has_data: false),
    data_table.column("need", "Why", options: needs, cell_class: "card-top"),
    data_table.column("figure", "In the table now", has_data: false),
    data_table.column("trees_to_go", "Trees to go", searchable: false),
  ]
}

fn range_of(size: TreeSize) -> Text {
  Bounds { narrowest, widest, shortest, tallest } = size.bounds()
  "{narrowest}–{widest} cm, {shortest}–{tallest} m".replace(".0", "")
}
