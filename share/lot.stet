// A lot of standing trees, as both the server and the page know it.
import ./measures { Height, Width }
import ./sizes { TreeSize }

pub type LotName = Text
  where not it.is_blank() and it.char_count() <= 60, "Enter a name of up to 60 characters."

// Each change to a lot makes a new version. A change to the table doesn't.
pub data LotVersion { id: Text, revision: Int }

pub type Count = Int where 1 <= it <= 999, "Enter a count from 1 to 999."

// Some trees that have the same measurements.
pub data Line { width: Width, height: Height, count: Count = 1 }

pub fn Line.size(self) -> TreeSize { TreeSize.nearest(@width, @height) }

// No later line of its lot gets the same id. Each correction raises the revision, so that
// correcting a line back doesn't make it match an old screen.
pub data KeptLine { key id: Int, revision: Int = 0, line: Line }

pub const max_lines = 2000
