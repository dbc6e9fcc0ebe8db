// A felled tree, as both the server and the page know it.
import math
import time
import ./measures { Height, Volume, Width }
import ./sizes { TreeSize }

pub type Note = Text where it.char_count() <= 300, "Keep the note to 300 characters."

// All that a grower enters.
pub data Details {
  width: Width,
  height: Height,
  volume: Volume,
  felled_on: time.Date,
  note: Note = "",
}

pub fn Details.title(self) -> Text { "{@width} cm × {@height} m" }

pub fn Details.size(self) -> TreeSize { TreeSize.nearest(@width, @height) }

// Foresters call this the form factor. A misplaced decimal point or a girth entered as a width
// takes it far from the usual half.
pub fn Details.percent_of_cylinder(self) -> F64 {
  (radius, length) = (F64(@width.units) / 2000.0, F64(@height.units) / 10.0)
  cylinder = math.pi * radius * radius * length
  F64(@volume.units) / 10.0 / cylinder
}

pub fn Details.has_usual_shape(self) -> Bool { 25.0 <= @percent_of_cylinder() <= 80.0 }

// All that the table takes from a tree. It doesn't say whose that is.
pub data Sample { size: TreeSize, volume: Volume }

pub fn Details.sample(self) -> Sample { Sample { size: @size(), volume: @volume } }

pub table Status | label: Str | tone: Literal {
  waiting        | "Waiting"  | "warning"
  accepted       | "Accepted" | "success"
  excluded       | "Excluded" | "danger"
}

pub type Reason = Text
  where not it.is_blank() and it.char_count() <= 300,
    "Tell the grower why, in up to 300 characters."

pub type Verdict = accepted | excluded(Reason)

pub table Verdict.status(self) -> Status {
  :accepted    => :accepted
  :excluded(_) => :excluded
}

// A decision names the version of the tree that was on the screen. Every change makes a new one,
// so a decision that arrives late can't undo a newer one.
pub data Version { id: Text, revision: Text }
