// Trees for the tests to walk.
import treesize { Listing }

// Lists a node of a full tree, in which a node is known by its height above the leaves.
pub fn full(height: Int, width: Size) -> Listing<Int> {
  Listing { children: List.filled(if height == 0 { 0 } else { width }, height - 1) }
}

pub fn binary(height: Int) -> Listing<Int> { full(height, 2) }

// Lists a node of the search for ways to place queens. A node is the columns of those placed so
// far.
pub fn queens(placed: List<Int>, size: Int) -> Listing<List<Int>> {
  var children = List<List<Int>>()
  for column in 0..size {
    is_safe = every row, other in placed {
      other != column and (other - column).abs() != placed.size - row
    }

    if is_safe { children.push(placed + [column]) }
  }

  Listing { children }
}
