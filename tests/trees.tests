// Trees for the tests to walk.
import treesize { Listing }

// Lists a node of a full tree, in which a node is known by its height above the leaves.
pub fn full(height: Int, width: Size) -> Listing<Int> {
  Listing { children: List.filled(if height == 0 { 0 } else { width }, height - 1) }
}

pub fn binary(height: Int) -> Listing<Int> { full(height, 2) }
