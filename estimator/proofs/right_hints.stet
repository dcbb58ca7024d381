// Proves that right hints stay right as the walk goes on: another leaves their sum as it was, a
// visit lowers it by just its weight, and every waiting branch stays covered. This file is only
// here for its proofs.

part of hints

// The true size of each branch.
pub type Truth = Map<Branch, Int>

pub fn hint_the_top(truth: Truth, top: Branch, size: Int) -> Hints {
  proved require size == size_in(truth, top)

  claim result.is_right(truth) and result.total == size and result.covers(top)

  var hints = Hints()
  _ = hints.add(top, size)
  hints
}

// A top that has just been added is in no leftover, so its whole size joins the sum.
pub fn hint_another_top(edit hints: Hints, truth: Truth, top: Branch, size: Int) {
  proved require hints.is_right(truth) and not hints.knows(top)
  proved require size == size_in(truth, top)

  claim hints.is_right(truth) and hints.total == old hints.total + size
  claim every other: Branch {
    hints.covers(other) == (other == top or (old hints).covers(other))
  }

  _ = hints.add(top, size)
}

pub fn hint_rightly(edit hints: Hints, truth: Truth, branch: Branch, size: Int) {
  proved require hints.is_right(truth) and hints.covers(branch) and not hints.has(branch)
  proved require size == size_in(truth, branch)

  claim hints.is_right(truth) and hints.total == old hints.total
  claim every other: Branch { hints.covers(other) == (old hints).covers(other) }

  spec origin = hints.nearest[branch]
  prove hints.stands_for(origin, branch)
  _ = hints.add(branch, size)
  prove hints.total == old hints.total
  prove hints.has_relinked(old hints, origin, branch, [])
  prove if hints.leftovers.get(origin) is some(after) { after.size == after.true_size(truth) }
  proof stays_sound(old hints, hints, origin, branch, [])
}

pub fn visit_rightly(
  edit hints: Hints,
  truth: Truth,
  branch: Branch,
  weight: Int,
  children: [Branch],
) {
  proved require hints.is_right(truth) and hints.covers(branch)
  proved require are_distinct(children) and children.all(child => not hints.knows(child))
  proved require size_in(truth, branch) == weight + sum_in(truth, children)

  claim hints.is_right(truth) and hints.total == old hints.total - weight
  claim every other: Branch {
    hints.covers(other) == (children.has(other) or (other != branch and (old hints).covers(other)))
  }

  spec origin = hints.nearest.get(branch) else branch
  prove children.all(child => not hints.stands_for(origin, child))
  _ = hints.pass(branch, weight, children)
  prove hints.total == old hints.total - weight
  prove hints.has_relinked(old hints, origin, branch, children) by { cases (old hints).has(branch) }
  prove if hints.leftovers.get(origin) is some(after) { after.size == after.true_size(truth) } by {
    cases (old hints).has(branch)
  }

  proof stays_sound(old hints, hints, origin, branch, children)
}

proof fn stays_sound(
  before: Hints,
  after: Hints,
  origin: Branch,
  branch: Branch,
  children: [Branch],
) {
  require before.is_sound() and after.has_relinked(before, origin, branch, children)
  require before.nearest.get(branch) == origin
    or (origin == branch and before.has(origin) and not after.has(origin))
  require children.all(child => not before.knows(child))
  require every other: Branch { other == branch or after.has(other) == before.has(other) }

  claim after.is_sound()
}

// Whether the leftover at `origin` now stands for the children in place of the branch, and the
// other leftovers are as they were.
spec fn Hints.has_relinked(
  self,
  before: Hints,
  origin: Branch,
  branch: Branch,
  children: [Branch],
) -> Bool {
  every other: Branch {
    kept = if other == branch { none } else { before.nearest.get(other) }
    @nearest.get(other) == (if children.has(other) { some(origin) } else { kept })
      and @stands_for(origin, other) == (@nearest.get(other) == origin)
      and (other == origin or identical(@leftovers.get(other), before.leftovers.get(other)))
  }
}

// Whether each hint and leftover is the true size of the branches that it stands for.
pub spec fn Hints.is_right(self, truth: Truth) -> Bool {
  @is_sound()
    and @sizes.all((branch, size) => size == size_in(truth, branch))
    and @leftovers.all((_, leftover) => leftover.size == leftover.true_size(truth))
}

// Whether the links agree in both directions, and no branch is in two roles.
spec fn Hints.is_sound(self) -> Bool {
  every branch: Branch {
    not (@has(branch) and @nearest.has(branch))
      and not (@covers(branch) and @leftovers.has(branch))
      and every origin: Branch {
        @stands_for(origin, branch) == (@nearest.get(branch) == origin)
      }
  }
}

spec fn Hints.stands_for(self, origin: Branch, branch: Branch) -> Bool {
  @leftovers.get(origin) is some(leftover) and leftover.branches.has(branch)
}

pub spec fn Hints.knows(self, branch: Branch) -> Bool { @covers(branch) or @leftovers.has(branch) }

spec fn Leftover.true_size(self, truth: Truth) -> Int { sum_in(truth, @branches.keys()) }

// No branch is weightless.
pub spec fn size_in(truth: Truth, branch: Branch) -> Int { max(1, truth.get(branch) else 1) }

pub spec fn sum_in(truth: Truth, branches: [Branch]) -> Int {
  claim result >= branches.size

  branches.sum(branch => size_in(truth, branch))
}

pub spec fn are_distinct(branches: [Branch]) -> Bool {
  every at, branch in branches { not branches[..at].has(branch) }
}
