// The lists of trees.
import fields
import icons { Icon }
import locale
import extra/data_table { DataTable, FilterOption }
import ../../share/tree { Status }
import ../../src/tree_lists { TreeRow }
import ./shell { Shell }
import ./tree_views { StatusBadge }

view MyTreesScreen() at "/trees" in Shell {
  live rows = await Server.tree_lists.mine()

  <title>"My trees"</title>
  <main class="flow">
    <header>
      <hgroup>
        <h1>"My trees"</h1>
        <p>"Other growers see only the volumes of those that are accepted, without your name."</p>
      </hgroup>
      <a class="button primary" href="/trees/new"><Icon name={icons.plus}/>"Enter a felled tree"</a>
    </header>
    <TreeList rows={@rows} shows_grower={false} empty="You haven't entered a tree yet."/>
  </main>
}

// A cell links here with its size, so that a forester can find the tree that makes it suspicious.
view AllTreesScreen(cell: Text? = none) at "/review/all" in Shell {
  live everyones = await Server.tree_lists.everyones()
  live rows = @everyones.filter(row => cell is none or row.details.size().title() == cell)
  live title = if cell is some(size) { "Trees of {size}" } else { "All trees" }

  <title>{@title}</title>
  <main class="flow">
    <hgroup><h1>{@title}</h1><p>"Open one to decide on it, or to change a decision."</p></hgroup>
    <TreeList rows={@rows} shows_grower={true} empty="Nobody has entered one yet."/>
  </main>
}

// The search reads a row's fields, and not what's drawn.
data WrittenTree { tree: TreeRow, title: Text, volume: Text }
WrittenTree is fields.Fields

view TreeList(rows: List<TreeRow>, shows_grower: Bool, empty: Str) {
  live columns = tree_columns().filter(column => shows_grower or column.field != "tree.grower")
  live written = rows.map(tree => WrittenTree {
    tree,
    title: tree.details.title(),
    volume: "{tree.details.volume} m³",
  })

  live table = data_table.table(@written, row => row.tree.id, @columns)

  <dl class="stats">
    for status in Status.all {
      <div><dt>{status.label}</dt><dd>"{rows.count(row => row.status == status)}"</dd></div>
    }
  </dl>
  <DataTable table={@table} label="Trees" empty={empty}>
    view cell(row, field) {
      match field {
        "tree.details.width" => <a class="row-link" href="/trees/{row.tree.id}">{row.title}</a>
        "tree.details.volume" => "{row.volume}"
        "tree.details.felled_on" => "{locale.date(row.tree.details.felled_on)}"
        "tree.status" => <StatusBadge status={row.tree.status}/>
        else => "{@table.cell_text(row, field)}"
      }
    }
  </DataTable>
}

fn tree_columns() -> List<data_table.Column> {
  statuses = Status.all.map(status => FilterOption { value: status.name, label: status.label })
  [
    data_table.column("tree.details.width", "Width × height", width: 145, also_shows: ["title"]),
    data_table.column("tree.details.volume", "Volume", also_shows: ["volume"]),
    data_table.column("tree.status", "Status", options: statuses, cell_class: "card-top"),
    data_table.column("tree.grower", "Grower", filter: true),
    data_table.column("tree.details.felled_on", "Felled on"),
    data_table.column("tree.details.note", "Note", cell_class: "wrap"),
  ]
}
