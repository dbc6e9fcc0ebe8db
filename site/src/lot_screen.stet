// One lot, which only its member can open.
import browser
import ../../share/tally { Totals }
import ../../src/lots
import ./download_and_print { DownloadAndPrint }
import ./line_forms { AddLines }
import ./line_list { LineList }
import ./lot_buttons { LotMenu, SealButton }
import ./lot_saves { ChangeWatcher }
import ./shell { Shell }
import ./tally_file
import ./tally_views { Parts, TallyTable }
import ./total_views { Total, seal_text, trees_text }

view LotScreen(id: Text) at "/lots/{id}" in Shell {
  live lot = await Server.lots.one(id)
  live totals = Totals.of(@lot.rows)

  fn download() {
    Files.download(File([tally_file.as_csv(@lot.rows)], "{@lot.name}.csv"))
  }

  <title>{@lot.name}</title>
  if @lot.sealed_on is none { <ChangeWatcher lot={@lot}/> }
  <main class="flow">
    <header>
      <hgroup>
        <h1>{@lot.name}</h1>
        <p>"{@lot.member} · {seal_text(@lot.sealed_on)}"</p>
      </hgroup>
      <div class="row tools">
        <DownloadAndPrint on.download={download()}/>
        if @lot.sealed_on is none { <SealButton lot={@lot}/> }
        <LotMenu lot={@lot}/>
      </div>
    </header>
    <div class="summary" role="status">
      <p class="muted">"Total for {trees_text(@totals.trees())}"</p>
      <p><Total totals={@totals} price={@lot.price}/></p>
    </div>
    if @lot.sealed_on is none { <div class="entry"><AddLines lot_id={id}/></div> }
    <section class="stack">
      <h2>"Tally"</h2>
      <p class="muted">
        "The total is the measured and the estimated volume added. Any suspicious trees are among those."
      </p>
      <Parts totals={@totals}/>
      if not @lot.rows.is_empty() { <TallyTable rows={@lot.rows}/> }
    </section>
    <section class="stack typed"><h2>"Lines"</h2><LineList lot={@lot}/></section>
  </main>
}
