// Keeps the caller's hints, and what they add up to. A hint is forgotten once it's used up or has
// no branch to stand for, since it can never count again. So a hint needs no link to an outer one,
// and nesting costs no time.

part proofs/hints_apart, proofs/right_hints

import ./branch { Branch }
import ./slack { has_slack }

// What's left of a visited branch's hint, and the unhinted waiting branches that it stands for.
// It's known by its origin, which is the branch that had the hint.
type Leftover { size: Int, branches: Set<Branch> = Set(), peak: Size = 0 }

pub type Hints {
  sizes: Map<Branch, Int> = Map(),           // Of the waiting branches that have a hint.
  leftovers: Map<Branch, Leftover> = Map(),  // By origin.
  nearest: Map<Branch, Branch> = Map(),      // The origin of the leftover that stands for a branch.
  pub readonly total: i128 = 0,              // In a float, a huge hint would leave rounding error.
}

pub fn Hints.new() -> Hints { Hints {} }

// Whether a waiting branch has a hint of its own.
pub fn Hints.has(self, branch: Branch) -> Bool { @sizes.has(branch) }

// It's written so that a walk with no hints pays for no call or search.
pub inline fn Hints.covers(self, branch: Branch) -> Bool {
  (not @sizes.is_empty() and @sizes.has(branch))
    or (not @nearest.is_empty() and @nearest.has(branch))
}

// Gives a hint to a waiting branch that has none. Returns the other branches that this uncovers, by
// using up their leftover.
pub fn Hints.add(edit self, branch: Branch, size: Int) -> List<Branch> {
  @sizes[branch] = size
  @total += size
  @draw(branch, size, [])
}

// Records that the walk has visited or skipped a branch. Returns the branches that this uncovers,
// which were all waiting before it.
pub fn Hints.pass(edit self, branch: Branch, weight: Int, children: [Branch]) -> List<Branch> {
  size = @sizes.swap_remove(branch) else return @draw(branch, weight, children)
  @total -= size
  if size > weight and not children.is_empty() {
    @leftovers[branch] = Leftover { size: size - weight }
    @total += size - weight
    @cover(branch, children)
  }

  []
}

// Takes an amount from the leftover that stands for a branch, if one does. It then stands for the
// children instead, unless it's used up. Returns the other branches that it no longer stands for.
fn Hints.draw(edit self, branch: Branch, amount: Int, children: [Branch]) -> List<Branch> {
  origin = @nearest.swap_remove(branch) else return []
  edit leftover = @leftovers[origin]
  leftover.remove(branch)
  if leftover.size <= amount or (leftover.branches.is_empty() and children.is_empty()) {
    return @forget(origin)
  }

  leftover.size -= amount
  @total -= amount
  @cover(origin, children)
  []
}

fn Hints.cover(edit self, origin: Branch, branches: [Branch]) {
  claim every branch: Branch {
    @nearest.get(branch)
      == if branches.has(branch) { some(origin) } else { (old @nearest).get(branch) }
  }

  claim every other: Branch {
    @leftovers.has(other) == (old @leftovers).has(other)
      and (other == origin or identical(@leftovers.get(other), (old @leftovers).get(other)))
  }

  @leftovers[origin].add(branches)
  for branch in branches { @nearest[branch] = origin }
}

// Removes a leftover, and returns the branches that it stood for. That happens to a branch only
// once, so on average it takes constant time.
fn Hints.forget(edit self, origin: Branch) -> List<Branch> {
  claim if (old @leftovers)[origin].branches.is_empty() { identical(@nearest, old @nearest) }

  leftover = @leftovers.swap_remove(origin) else panic("a branch's nearest leftover exists")
  @total -= leftover.size
  for branch in leftover.branches { @nearest.swap_remove(branch) }
  leftover.branches.keys()
}

fn Leftover.add(edit self, branches: [Branch]) {
  claim every branch: Branch {
    @branches.has(branch) == (branches.has(branch) or (old @branches).has(branch))
  }

  claim if are_distinct(branches) and branches.all(branch => not (old @branches).has(branch)) {
    every truth: Truth {
      @true_size(truth) == (old self).true_size(truth) + sum_in(truth, branches)
    }
  }

  for at, branch in branches {
    invariant if are_distinct(branches) and branches.all(other => not (old @branches).has(other)) {
      @branches.keys() == (old @branches).keys() + branches[..at]
    }

    @branches.add(branch)
  }

  @peak = max(@peak, @branches.size)
}

// Frees the spare room too, which over all leftovers could be a slot for every node of the tree.
fn Leftover.remove(edit self, branch: Branch) {
  claim every other: Branch {
    @branches.has(other) == (other != branch and (old @branches).has(other))
  }

  claim if (old @branches).has(branch) {
    every truth: Truth {
      @true_size(truth) == (old self).true_size(truth) - size_in(truth, branch)
    }
  }

  @branches.swap_remove(branch)
  if has_slack(@branches.size, @peak) {
    @branches.shrink_to_fit()
    @peak = @branches.size
  }
}
