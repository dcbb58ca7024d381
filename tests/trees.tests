// Trees for the tests to walk.
import treesize { Branch, Listing, Survey, root }

// Returns a survey whose root has been visited, and the branches for its children.
pub fn opened(children: [Int]) -> (Survey<Int>, List<Branch>) {
  var survey = Survey<Int>.new(0)
  found = survey.visit(root, _ => Listing<Int> { children })
  (survey, found)
}

// Lists a node of a full tree, in which a node is known by its height above the leaves.
pub fn full(height: Int, width: Size) -> Listing<Int> {
  Listing { children: List.filled(if height == 0 { 0 } else { width }, height - 1) }
}

pub fn binary(height: Int) -> Listing<Int> { full(height, 2) }

// Lists a node of the search for ways to place queens. A node is the columns of those placed so
// far.
pub fn queens(placed: List<Int>, size: Int) -> Listing<List<Int>> {
  var children = List<List<Int>>()
  for column in 0..size {
    is_safe = every row, other in placed {
      other != column and (other - column).abs() != placed.size - row
    }

    if is_safe { children.push(placed + [column]) }
  }

  Listing { children }
}
