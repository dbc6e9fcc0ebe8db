// A lot of standing trees, as both the server and the page know it.
import ./measures { Height, Width }
import ./sizes { TreeSize }

pub type LotName = Text
  where not it.is_blank() and it.char_count() <= 60, "Enter a name of up to 60 characters."

// Each change to a lot makes a new version. A change to the table doesn't.
pub data LotVersion { id: Text, revision: Int }

pub type Count = Int where 1 <= it <= 999, "Enter a count from 1 to 999."

// Some trees that have the same measurements.
pub data Line { width: Width, height: Height, count: Count }

pub fn Line.title(self) -> Text { "{@width} cm × {@height} m" }

pub fn Line.size(self) -> TreeSize { TreeSize.nearest(@width, @height) }

// A line in a form, where the count can be left out.
pub data TypedLine { width: Width, height: Height, count: Count? }

pub fn TypedLine.line(self) -> Line {
  Line { width: @width, height: @height, count: @count else 1 }
}

pub fn Line.typed(self) -> TypedLine { TypedLine { width: @width, height: @height, count: @count } }

// No later line of its lot gets the same id. Each correction raises the revision, so that
// correcting a line back doesn't make it match an old screen.
pub data KeptLine { key id: Int, revision: Int = 0, line: Line }

// What the form for correcting a line edits.
pub data LineForm { revision: Int, typed: TypedLine }

pub fn KeptLine.form(self) -> LineForm { LineForm { revision: @revision, typed: @line.typed() } }

pub const max_lines = 2000
