// Keeps the caller's hints, and what they add up to.

import ./branch { Branch }

pub type Hints {
  sizes: Map<Branch, Int> = Map(),  // Of the waiting branches that have a hint.
  pub readonly total: i128 = 0,     // In a float, a huge hint would leave rounding error behind.
}

pub fn Hints.new() -> Hints { Hints {} }

// Whether a waiting branch has a hint of its own.
pub fn Hints.has(self, branch: Branch) -> Bool { @sizes.has(branch) }

pub fn Hints.covers(self, branch: Branch) -> Bool { @has(branch) }

// Gives a hint to a waiting branch that has none.
pub fn Hints.add(edit self, branch: Branch, size: Int) {
  @sizes[branch] = size
  @total += size
}

// Records that the walk has visited or skipped a branch.
pub fn Hints.pass(edit self, branch: Branch) {
  if @sizes.swap_remove(branch) is some(size) { @total -= size }
}
