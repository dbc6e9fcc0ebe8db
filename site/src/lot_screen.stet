// One lot, which only its member can open.
import ../../share/tally { Totals }
import ../../src/lots
import ./line_forms { AddLines }
import ./line_list { LineList }
import ./lot_buttons { LotMenu, SealButton }
import ./shell { Shell }
import ./tally_views { Parts, TallyTable }
import ./total_views { Total, seal_text, trees_text }

view LotScreen(id: Text) at "/lots/{id}" in Shell {
  live lot = await Server.lots.one(id)
  live totals = Totals.of(@lot.rows)

  <title>{@lot.name}</title>
  <main class="flow">
    <header>
      <hgroup>
        <h1>{@lot.name}</h1>
        <p>"{@lot.member} · {seal_text(@lot.sealed_on)}"</p>
      </hgroup>
      <div class="row tools">
        if @lot.sealed_on is none { <SealButton lot={@lot}/> }
        <LotMenu lot={@lot}/>
      </div>
    </header>
    <div class="summary" role="status">
      <p class="muted">"Total for {trees_text(@totals.trees())}"</p>
      <p><Total totals={@totals}/></p>
    </div>
    if @lot.sealed_on is none { <AddLines lot_id={id}/> }
    <section class="stack">
      <h2>"Tally"</h2>
      <Parts totals={@totals}/>
      <TallyTable rows={@lot.rows}/>
    </section>
    <section class="stack"><h2>"Lines"</h2><LineList lot={@lot}/></section>
  </main>
}
