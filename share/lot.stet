// A lot of standing trees, as both the server and the page know it.
import ./measures { Height, Width }
import ./sizes { TreeSize }

pub type Count = Int where 1 <= it <= 999, "Enter a count from 1 to 999."

// Some trees that have the same measurements.
pub data Line { width: Width, height: Height, count: Count = 1 }

pub fn Line.size(self) -> TreeSize { TreeSize.nearest(@width, @height) }
