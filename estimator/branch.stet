// Branches are numbered in the order that the walk finds them.
pub type Branch { pub readonly number: Int, pub readonly depth: Size }

pub const root: Branch = Branch { number: 0, depth: 0 }

pub fn new_top(number: Int) -> Branch { Branch { number, depth: root.depth } }

pub fn child_of(parent: Branch, number: Int) -> Branch {
  Branch { number, depth: parent.depth + 1 }
}
