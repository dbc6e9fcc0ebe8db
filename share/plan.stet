// Which sizes the cooperative wants measured, and so which of them still need it.
import json { Json }
import ./cells { Cell }
import ./sizes { Extent, TreeSize }

pub type TreesWanted = Int where 1 <= it <= 50, "Choose from 1 to 50 trees."

// A tree's height divided by its width, in the same unit. One that's 20 m by 25 cm has 80.
pub type Slenderness = Int where 1 <= it <= 750, "Enter a ratio from 1 to 750."

pub data Plan {
  extent: Extent = Extent {},
  stoutest: Slenderness = 45,
  slenderest: Slenderness = 100,
  trees_wanted: TreesWanted = 3,
} where stoutest <= slenderest, "The stoutest trees need the lower ratio."

// Every member may see all of it.
pub Plan is Json

// The most urgent comes first.
pub table Need | label: Str          | tone: Literal {
  recheck      | "Suspicious figure" | "danger"
  first_tree   | "Nothing to go by"  | "hue-2"
  confirm      | "Only estimated"    | "warning"
  more_trees   | "Too few trees"     | "success"
}

pub fn Plan.need_for(self, cell: Cell) -> Need? {
  spec is_short = match cell.figure {
    :measured(_) => cell.tree_count < @trees_wanted
    :estimated(_) => true
    :blank => @stoutest * cell.size.width <= cell.size.height * 100 <= @slenderest * cell.size.width
  }

  claim (result is not none) == (cell.is_suspicious or (@extent.has(cell.size) and is_short))

  // No plan keeps a suspicious figure from being looked at again.
  claim (result == :recheck) == cell.is_suspicious

  if cell.is_suspicious { return :recheck }
  if not @extent.has(cell.size) { return none }

  match cell.figure {
    :blank if @is_likely_shape(cell.size) => :first_tree
    :estimated(_) => :confirm
    :measured(_) if cell.tree_count < @trees_wanted => :more_trees
    else => none
  }
}

// This keeps anyone from being sent to look for a cedar that's 12 cm wide and 28 m tall.
fn Plan.is_likely_shape(self, size: TreeSize) -> Bool {
  @stoutest * size.width <= size.height * 100 <= @slenderest * size.width
}

// A suspicious cell needs one more, however many it has.
pub fn Plan.trees_to_go(self, cell: Cell) -> Int { max(1, @trees_wanted - cell.tree_count) }
