import ./figure { Anchor, Estimate, Figure }

fn cell(width: Int, height: Int, figure: Figure = :blank, tree_count: Int = 0) -> Cell {
  Cell { size: TreeSize { width, height }, figure, tree_count }
}

test "a blank is wanted only if it's in the plan, and cedars grow in that shape" {
  expect Plan {}.need_for(each(cell(20, 20), cell(40, 18), cell(12, 10), cell(56, 28)))
    == :first_tree
  expect Plan {}.need_for(each(cell(20, 22), cell(40, 16), cell(12, 8), cell(60, 28))) is none
}

test "an estimate is wanted whatever its shape" {
  (narrower, wider) = (Anchor { width: 36, volume: 0.4 }, Anchor { width: 44, volume: 0.6 })
  expect Plan {}.need_for(cell(40, 10, :estimated(Estimate { volume: 0.5, narrower, wider })))
    == :confirm
}

test "a measured size is wanted until it has enough trees" {
  expect Plan {}.need_for(cell(24, 16, :measured(0.35), 2)) == :more_trees
  expect Plan {}.need_for(cell(24, 16, :measured(0.35), 3)) is none
}

test "a suspicious size is wanted even if it has plenty of trees, and is outside the plan" {
  suspicious = Cell { ..cell(80, 30, :measured(0.35), 9), is_suspicious: true }
  expect Plan {}.need_for(suspicious) == :recheck and Plan {}.trees_to_go(suspicious) == 1
}
