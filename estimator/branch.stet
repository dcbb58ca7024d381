// Branches are numbered in the order that the walk finds them.
pub type Branch { pub readonly number: Int, pub readonly depth: Size }

pub const root: Branch = Branch { number: 0, depth: 0 }

// For proofs, the top that each branch lies under.
pub type Tops = Map<Branch, Branch>

pub spec fn share_a_top(tops: Tops, branch: Branch, other: Branch) -> Bool {
  tops.get(branch) == tops.get(other)
}

pub fn new_top(number: Int) -> Branch { Branch { number, depth: root.depth } }

pub fn child_of(parent: Branch, number: Int) -> Branch {
  Branch { number, depth: parent.depth + 1 }
}
