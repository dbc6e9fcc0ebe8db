// The lists of trees.
import icons { Icon }
import locale
import extra/data_table { DataTable, FilterOption }
import ../../share/tree { Status }
import ../../src/tree_lists { TreeRow }
import ./shell { Shell }
import ./tree_views { StatusBadge }

view MyTreesScreen() at "/trees" in Shell {
  live rows = await Server.tree_lists.mine()

  <title>"My trees"</title>
  <main class="flow">
    <header>
      <hgroup>
        <h1>"My trees"</h1>
        <p>"Other growers see only the volumes of those that are accepted, without your name."</p>
      </hgroup>
      <a class="button primary" href="/trees/new"><Icon name={icons.plus}/>"Enter a felled tree"</a>
    </header>
    <TreeList rows={@rows} shows_grower={false} empty="You haven't entered a tree yet."/>
  </main>
}

// A cell links here with its size, so that a forester can find the tree that makes it suspicious.
view AllTreesScreen(cell: Text? = none) at "/review/all" in Shell {
  live everyones = await Server.tree_lists.everyones()
  live rows = @everyones.filter(row => cell is none or row.details.size().title() == cell)
  live title = if cell is some(size) { "Trees of {size}" } else { "All trees" }

  <title>{@title}</title>
  <main class="flow">
    <hgroup><h1>{@title}</h1><p>"Open one to decide on it, or to change a decision."</p></hgroup>
    <TreeList rows={@rows} shows_grower={true} empty="Nobody has entered one yet."/>
  </main>
}

view TreeList(rows: List<TreeRow>, shows_grower: Bool, empty: Str) {
  live columns = tree_columns().filter(column => shows_grower or column.field != "grower")
  live table = data_table.table(rows, row => row.id, @columns)

  <dl class="stats">
    for status in Status.all {
      <div><dt>{status.label}</dt><dd>"{rows.count(row => row.status == status)}"</dd></div>
    }
  </dl>
  <DataTable table={@table} label="Trees" empty={empty}>
    view cell(row, field) {
      match field {
        "details.width" => <a class="row-link" href="/trees/{row.id}">{row.details.title()}</a>
        "details.volume" => "{row.details.volume} m³"
        "details.felled_on" => "{locale.date(row.details.felled_on)}"
        "status" => <StatusBadge status={row.status}/>
        else => "{@table.cell_text(row, field)}"
      }
    }
  </DataTable>
}

fn tree_columns() -> List<data_table.Column> {
  statuses = Status.all.map(status => FilterOption { value: status.name, label: status.label })
  [
    data_table.column("details.width", "Width × height", width: 145, also_shows: [
      "details.height",
    ]),
    data_table.column("details.volume", "Volume"),
    data_table.column("status", "Status", options: statuses, cell_class: "card-top"),
    data_table.column("grower", "Grower", filter: true),
    data_table.column("details.felled_on", "Felled on"),
    data_table.column("details.note", "Note", cell_class: "wrap"),
  ]
}
