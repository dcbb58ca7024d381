// Trees for the tests to walk, and the helpers that they share.
import treesize { Branch, Listing, Survey, root }

// A listing's failure. A test can name the node, to check which failure comes out.
pub data Unreadable { node: Int? = none }

// Returns a survey whose root has been visited, and the branches for its children.
pub fn opened(children: [Int]) -> (Survey<Int>, List<Branch>) {
  var survey = Survey<Int>.new(0)
  found = survey.visit(root, _ => Listing<Int> { children })
  (survey, found)
}

// Returns a survey that has walked down a spine, and left so many copies of a node waiting at each
// depth from 1 down. It also returns their branches.
pub fn waiting_at_depths<Node: Owned + Copy>(
  counts: [Int],
  node: Node,
) -> (Survey<Node>, List<List<Branch>>) {
  var survey = Survey<Node>.new(node), spine = root, depths = List<List<Branch>>()
  for count in counts {
    var found = survey.visit(spine, _ => Listing { children: List.filled(count + 1, node) })
    spine = found.remove(0)
    depths.push(found)
  }

  survey.skip(spine)
  (survey, depths)
}

// Lists a node of a full tree, in which a node is known by its height above the leaves.
pub fn full(height: Int, width: Size) -> Listing<Int> {
  Listing { children: List.filled(if height == 0 { 0 } else { width }, height - 1) }
}

pub fn binary(height: Int) -> Listing<Int> { full(height, 2) }

// Lists a node of the search for ways to place queens. A node is the columns of those placed so
// far.
pub fn queens(placed: List<Int>, size: Int) -> Listing<List<Int>> {
  var children = List<List<Int>>()
  for column in 0..size {
    is_safe = every row, other in placed {
      other != column and (other - column).abs() != placed.size - row
    }

    if is_safe { children.push(placed + [column]) }
  }

  Listing { children }
}

// Lists a tree of 100 nodes. Its top has a leaf A, B with two leaves, and C with 94 leaves. X is
// a tree apart, with nine leaves.
pub fn hundred(node: Text) -> Listing<Text> {
  match node {
    "top" => Listing { children: ["A", "B", "C"] }
    "B" => Listing { children: List.filled(2, "leaf of B") }
    "C" => Listing { children: List.filled(94, "leaf of C") }
    "X" => Listing { children: List.filled(9, "leaf of X") }
    else => Listing { children: [] }
  }
}

// Visits the top of that tree, and returns the branches for A, B and C.
pub fn visit_top(edit survey: Survey<Text>) -> (Branch, Branch, Branch) {
  found = survey.visit(root, hundred)
  (found[0], found[1], found[2])
}

pub fn visit_all(edit survey: Survey<Text>, branches: [Branch]) {
  for branch in branches { _ = survey.visit(branch, hundred) }
}

// What remains, how much of that rests on hints, and the spread.
pub fn outlook<Node: Owned>(edit survey: Survey<Node>) -> (F64, F64, F64) {
  report = survey.report()
  (report.remaining, report.hinted, report.spread)
}

// Adds a node to a record of those that were listed, and returns it to be listed.
pub fn noted<Node: Owned + Copy>(take node: Node, edit listed: List<Node>) -> Node {
  listed.push(node)
  node
}

// Probes the branches of the tree of 100 nodes in turn, and returns the nodes that were listed.
pub fn probed(edit survey: Survey<Text>, budget: Size) -> List<Text> {
  var listed = List<Text>()
  survey.probe(budget, node => hundred(noted(node, edit listed)), () => 0)
  listed
}
