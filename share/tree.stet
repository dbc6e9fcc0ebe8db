// A felled tree, as both the server and the page know it.
import time
import ./measures { Height, Volume, Width }

pub type Note = Text where it.char_count() <= 300, "Keep the note to 300 characters."

// All that a grower enters.
pub data Details {
  width: Width,
  height: Height,
  volume: Volume,
  felled_on: time.Date,
  note: Note = "",
}

pub fn Details.title(self) -> Text { "{@width} cm × {@height} m" }
