// Keeps the caller's hints, and what they add up to. A hint is forgotten once it's used up or has
// no branch to stand for, since it can never count again. So a hint needs no link to an outer one,
// and nesting costs no time.

part hints_apart, right_hints

import ./branch { Branch, Tops, share_a_top }

// A leftover's set is shrunk when it falls to one part in this many of its peak.
const max_slack = 8

// What's left of a visited branch's hint, and the unhinted waiting branches that it stands for.
type Leftover { size: Int, branches: Set<Branch> = Set(), peak: Size = 0 }

pub type Hints {
  sizes: Map<Branch, Int> = Map(),           // Of the waiting branches that have a hint.
  leftovers: Map<Branch, Leftover> = Map(),  // By the branch that had the hint.
  nearest: Map<Branch, Branch> = Map(),      // The leftover of each branch that one stands for.
  pub readonly total: i128 = 0,              // In a float, a huge hint would leave rounding error.
}

pub fn Hints.new() -> Hints { Hints {} }

// Whether a waiting branch has a hint of its own.
pub fn Hints.has(self, branch: Branch) -> Bool { @sizes.has(branch) }

// It's written so that a walk with no hints pays for no call or search.
pub inline fn Hints.covers(self, branch: Branch) -> Bool {
  (not @sizes.is_empty() and @sizes.has(branch))
    or (not @nearest.is_empty() and @nearest.has(branch))
}

// Gives a hint to a waiting branch that has none. Returns the other branches that this uncovers, by
// using up their leftover.
pub fn Hints.add(edit self, branch: Branch, size: Int) -> List<Branch> {
  @sizes[branch] = size
  @total += size
  @draw(branch, size, [])
}

// Records that the walk has visited or skipped a branch. Returns the branches that this uncovers,
// which were all waiting before it.
pub fn Hints.pass(edit self, branch: Branch, weight: Int, children: [Branch]) -> List<Branch> {
  size = @sizes.swap_remove(branch) else return @draw(branch, weight, children)
  @total -= size
  if size > weight and not children.is_empty() {
    @leftovers[branch] = Leftover { size: size - weight }
    @total += size - weight
    @cover(branch, children)
  }

  []
}

// Takes an amount from the leftover that stands for a branch, if one does. It then stands for the
// children instead, unless it's used up. Returns the other branches that it no longer stands for.
fn Hints.draw(edit self, branch: Branch, amount: Int, children: [Branch]) -> List<Branch> {
  top = @nearest.swap_remove(branch) else return []
  edit leftover = @leftovers[top]
  leftover.remove(branch)
  if leftover.size <= amount or (leftover.branches.is_empty() and children.is_empty()) {
    return @forget(top)
  }

  leftover.size -= amount
  @total -= amount
  @cover(top, children)
  []
}

fn Hints.cover(edit self, top: Branch, branches: [Branch]) {
  claim every branch: Branch {
    @nearest.get(branch)
      == if branches.has(branch) { some(top) } else { (old @nearest).get(branch) }
  }

  claim every other: Branch {
    @leftovers.has(other) == (old @leftovers).has(other)
      and (other == top or identical(@leftovers.get(other), (old @leftovers).get(other)))
  }

  @leftovers[top].add(branches)
  for branch in branches { @nearest[branch] = top }
}

// Removes a leftover, and returns the branches that it stood for. That happens to a branch only
// once, so on average it takes constant time.
fn Hints.forget(edit self, top: Branch) -> List<Branch> {
  claim if (old @leftovers)[top].branches.is_empty() { identical(@nearest, old @nearest) }

  leftover = @leftovers.swap_remove(top) else panic("a branch's nearest leftover exists")
  @total -= leftover.size
  for branch in leftover.branches { @nearest.swap_remove(branch) }
  leftover.branches.keys()
}

fn Leftover.add(edit self, branches: [Branch]) {
  claim every branch: Branch {
    @branches.has(branch) == (branches.has(branch) or (old @branches).has(branch))
  }

  claim if are_distinct(branches) and branches.all(branch => not (old @branches).has(branch)) {
    every truth: Truth {
      @true_size(truth) == (old self).true_size(truth) + sum_in(truth, branches)
    }
  }

  for at, branch in branches {
    invariant if are_distinct(branches) and branches.all(other => not (old @branches).has(other)) {
      @branches.keys() == (old @branches).keys() + branches[..at]
    }

    @branches.add(branch)
  }

  @peak = max(@peak, @branches.size)
}

// Frees the spare room too, which over all leftovers could be a slot for every node of the tree.
fn Leftover.remove(edit self, branch: Branch) {
  claim every other: Branch {
    @branches.has(other) == (other != branch and (old @branches).has(other))
  }

  claim if (old @branches).has(branch) {
    every truth: Truth {
      @true_size(truth) == (old self).true_size(truth) - size_in(truth, branch)
    }
  }

  @branches.swap_remove(branch)
  if @branches.size <= @peak / max_slack {
    @branches.shrink_to_fit()
    @peak = @branches.size
  }
}
