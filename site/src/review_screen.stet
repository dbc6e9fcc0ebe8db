// The trees that are waiting for a forester, with what each would do to the table.
import ../../src/review { Candidate }
import ./decision_buttons { DecisionButtons }
import ./figure_views { FigureText, SizeLink }
import ./shell { Shell }
import ./tree_views { LastReview, ShapeWarning, TreeFacts }

view ReviewScreen() at "/review" in Shell {
  live queue = await Server.review.queue()

  <title>"Trees to review"</title>
  <main class="flow">
    <header>
      <hgroup>
        <h1>"Trees to review"</h1>
        <p>
          "{@queue.total.with_noun("tree is", "trees are")} waiting. The earliest entry comes first."
        </p>
      </hgroup>
      <a class="button" href="/review/all">"All trees"</a>
    </header>
    if @queue.total == 0 {
      <p class="empty">"There's nothing to review. New and edited trees will appear here."</p>
    }
    <div class="stack">
      for candidate in @queue.first key candidate.tree.version.id {
        <CandidateCard candidate={candidate}/>
      }
    </div>
    if @queue.total > @queue.first.size {
      <p class="muted">
        "{@queue.total - @queue.first.size} more will appear as you decide on these."
      </p>
    }
  </main>
}

view CandidateCard(candidate: Candidate) {
  live tree = candidate.tree

  <div class="card candidate">
    <div class="stack">
      <h2>{@tree.grower}</h2>
      <TreeFacts tree={@tree}/>
      <LastReview tree={@tree}/>
      <ShapeWarning details={@tree.details}/>
    </div>
    <div class="stack effect">
      <h3>"Its cell, " <SizeLink size={candidate.cell_now.size}/></h3>
      <dl>
        <dt>"Now"</dt>
        <dd><FigureText cell={candidate.cell_now}/></dd>
        <dt>"If accepted"</dt>
        <dd><FigureText cell={candidate.cell_if_accepted}/></dd>
      </dl>
      if candidate.new_flags > 0 {
        <p class="status danger">
          "It would make {candidate.new_flags.with_noun("figure", "figures")} suspicious."
        </p>
      } else if candidate.cell_if_accepted.is_suspicious {
        <p class="status warning">"The cell would still be suspicious."</p>
      } else {
        <p class="status success">"It would raise no flag."</p>
      }
    </div>
    <div class="row"><DecisionButtons tree={@tree}/></div>
  </div>
}
