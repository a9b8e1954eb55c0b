// Where each version goes in a drawing of a tree.
import ../../share/tree { Tree }

pub data Spot { column: F64 = 0.0, row: Int = 0 }

pub data TreeLayout { spots: List<Spot>, columns: Int = 0, rows: Int = 0 }

// Each version without children has a column of its own, and a parent is centered above its
// children. A copy that isn't placed yet waits in the row below the original.
pub fn lay_out(tree: Tree) -> TreeLayout {
  var layout = TreeLayout { spots: List.filled(tree.size(), Spot {}) }
  _ = place(edit layout, tree, 0, 0)
  layout
}

// Places a version and its descendants, and returns its column.
fn place(edit layout: TreeLayout, tree: Tree, version: Int, row: Int) -> F64 {
  var below = List<F64>()
  for child in 1..tree.size() {
    if (tree.parent_of(child) else 0) == version {
      below.push(place(edit layout, tree, child, row + 1))
    }
  }

  column = match (below.first(), below.last()) {
    (some(first), some(last)) => (first + last) / 2.0
    else => F64(layout.columns)
  }

  if below.is_empty() { layout.columns += 1 }
  layout.rows = max(layout.rows, row + 1)
  layout.spots[version] = Spot { column, row }
  column
}

test "a parent is centered above its children, and an unplaced copy keeps its own" {
  layout = lay_out(Tree { parents: [none, 0, 1, 1, none, 4] })
  expect layout.spots.map(spot => spot.column) == [1.25, 0.5, 0.0, 1.0, 2.0, 2.0]
  expect layout.spots.map(spot => spot.row) == [0, 1, 2, 2, 1, 2]
  expect layout.columns == 3 and layout.rows == 3
}
