// A member's lots, and the form that starts another.
import icons { Icon }
import router
import extra/data_table { DataTable }
import ../../src/lots
import ../../src/prices
import ./layout { Field }
import ./price_form { PriceForm }
import ./shell { Shell }
import ./total_views { Total, seal_text, trees_text }

view MyLotsScreen() at "/lots" in Shell {
  live rows = await Server.lots.mine()
  live price = await Server.prices.mine()
  live columns = lot_columns()
  live table = data_table.table(@rows, row => row.id, @columns)

  <title>"My lots"</title>
  <main class="flow">
    <hgroup>
      <h1>"My lots"</h1>
      <p>"Tally standing trees by the table, and seal them for a buyer. Only you can see these."</p>
    </hgroup>
    <div class="columns">
      <form
        class="card"
        key={1}
        on.submit={
          id = await Server.lots.add(form)
          form.reset()
          router.push("/lots/{id}")
        }
      >
        <Field label="Name of a new lot" name="name" required/>
        <footer><button class="primary"><Icon name={icons.plus}/>"Start the lot"</button></footer>
      </form>
      <PriceForm saved={@price}/>
    </div>
    <DataTable table={@table} label="Lots" empty="You haven't started a lot yet.">
      view cell(row, field) {
        match field {
          "name" => <a class="row-link" href="/lots/{row.id}">{row.name}</a>
          "trees" => "{trees_text(row.totals.trees())}"
          "total" => <Total totals={row.totals} price={row.price}/>
          else => "{seal_text(row.sealed_on)}"
        }
      }
    </DataTable>
  </main>
}

fn lot_columns() -> List<data_table.Column> {
  [
    data_table.column("name", "Name", cell_class: "wrap"),
    data_table.column("trees", "Trees", has_data: false),
    data_table.column("total", "Total", cell_class: "wrap", has_data: false),
    data_table.column("sealed_on", "Sealed", cell_class: "card-top"),
  ]
}
