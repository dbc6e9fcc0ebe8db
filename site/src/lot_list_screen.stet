// A member's lots, and the form that starts another.
import fields
import icons { Icon }
import router
import extra/data_table { DataTable }
import ../../src/lots { ListedLot }
import ../../src/prices
import ./layout { Field }
import ./price_form { PriceForm }
import ./shell { Shell }
import ./total_views { Total, seal_text, trees_text, volume_text }

// The search reads a row's fields, and not what's drawn. Draw a total only with `Total`.
data WrittenLot { lot: ListedLot, total: Text, seal: Text }
WrittenLot is fields.Fields

view MyLotsScreen() at "/lots" in Shell {
  live rows = await Server.lots.mine()
  live price = await Server.prices.mine()
  live columns = lot_columns()
  live written = @rows.map(lot => WrittenLot {
    lot,
    total: volume_text(lot.totals.total().0),
    seal: seal_text(lot.sealed_on),
  })

  live table = data_table.table(@written, row => row.lot.id, @columns)

  <title>"My lots"</title>
  <main class="flow">
    <hgroup>
      <h1>"My lots"</h1>
      <p>"Tally standing trees by the table, and seal them for a buyer. Only you can see these."</p>
    </hgroup>
    <div class="columns">
      <form
        class="card"
        key={1}
        on.submit={
          id = await Server.lots.add(form)
          form.reset()
          router.push("/lots/{id}")
        }
      >
        <Field label="Name of a new lot" name="name" required/>
        <footer><button class="primary"><Icon name={icons.plus}/>"Start the lot"</button></footer>
      </form>
      <PriceForm saved={@price}/>
    </div>
    <DataTable table={@table} label="Lots" empty="You haven't started a lot yet.">
      view cell(row, field) {
        match field {
          "lot.name" => <a class="row-link" href="/lots/{row.lot.id}">{row.lot.name}</a>
          "trees" => "{trees_text(row.lot.totals.trees())}"
          "total" => <Total totals={row.lot.totals} price={row.lot.price}/>
          else => "{row.seal}"
        }
      }
    </DataTable>
  </main>
}

fn lot_columns() -> List<data_table.Column> {
  [
    data_table.column("lot.name", "Name", cell_class: "wrap"),
    data_table.column("trees", "Trees", has_data: false),
    data_table.column("total", "Total", sortable: false, cell_class: "wrap"),
    data_table.column("lot.sealed_on", "Sealed", cell_class: "card-top", also_shows: ["seal"]),
  ]
}
