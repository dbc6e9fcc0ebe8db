// The parts of a tree that several screens show.
import locale
import ../../share/tree { Details, Status }
import ../../src/trees { ShownTree }

pub view StatusBadge(status: Status) { <span class="badge {status.tone}">{status.label}</span> }

// After an edit, this also shows what the forester last saw.
pub view TreeFacts(tree: ShownTree) {
  live now = tree.details
  live was = tree.last_review?.details else tree.details

  <dl class="facts">
    <Fact label="Trunk width" now="{@now.width} cm" was="{@was.width} cm"/>
    <Fact label="Height" now="{@now.height} m" was="{@was.height} m"/>
    <Fact label="Volume" now="{@now.volume} m³" was="{@was.volume} m³"/>
    <Fact label="Felled on" now={locale.date(@now.felled_on)} was={locale.date(@was.felled_on)}/>
  </dl>
  if not @now.note.is_blank() { <p class="note">"“{@now.note}”"</p> }
  if @now.note != @was.note { <p class="muted">"The note has changed."</p> }
}

view Fact(label: Str, now: Str, was: Str) {
  <div>
    <dt>{label}</dt>
    <dd>{now}</dd>
    if was != now { <dd class="was">"was {was}"</dd> }
  </div>
}

pub view LastReview(tree: ShownTree) {
  review = tree.last_review else return

  <p class="alert {tree.status.tone} last-review">
    "{review.verdict.status().label} by {review.forester} on {locale.moment_date(review.at)}"
    if tree.status is :waiting { ", and edited since." } else { "." }
    if review.verdict is :excluded(reason) { " “{reason}”" }
  </p>
}

// This only warns, since it's for the forester to say whether a tree is believable.
pub view ShapeWarning(details: Details) {
  if not details.has_usual_shape() {
    <p class="alert warning shape">
      "Check the numbers. This volume is {details.percent_of_cylinder().to_fixed(0)}% of a solid cylinder of the same width and height, and most stems are about half."
    </p>
  }
}
