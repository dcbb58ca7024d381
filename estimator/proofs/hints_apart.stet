// Proves that a hint, a visit or a skip under one top changes no leftover under another, however
// wrong the hints are. This file is only here for its proofs.

part of hints

import ./apart { Tops, share_a_top }

pub fn start_hints_apart(tops: Tops) -> Hints {
  claim result.keeps_apart(tops)

  Hints()
}

pub fn hint_apart(edit hints: Hints, tops: Tops, branch: Branch, size: Int) {
  proved require hints.keeps_apart(tops)

  claim hints.keeps_apart(tops) and hints.spares_other_tops(old hints, tops, branch)

  _ = hints.add(branch, size)
}

pub fn pass_hints_apart(
  edit hints: Hints,
  tops: Tops,
  branch: Branch,
  weight: Int,
  children: [Branch],
) {
  proved require hints.keeps_apart(tops)
  proved require children.all(child => share_a_top(tops, child, branch))

  claim hints.keeps_apart(tops) and hints.spares_other_tops(old hints, tops, branch)

  spec origin = if hints.has(branch) { branch } else { hints.nearest.get(branch) else branch }
  _ = hints.pass(branch, weight, children)

  proof stays_apart(old hints, hints, tops, origin, branch, children)
}

proof fn stays_apart(
  before: Hints,
  after: Hints,
  tops: Tops,
  origin: Branch,
  branch: Branch,
  children: [Branch],
) {
  require before.keeps_apart(tops) and after.has_touched_only(before, origin, branch, children)
  require origin == branch or before.nearest.get(branch) == origin
  require children.all(child => share_a_top(tops, child, branch))

  claim after.keeps_apart(tops) and after.spares_other_tops(before, tops, branch)
}

// Whether just one hint and one leftover have changed, and only the children have a new link.
spec fn Hints.has_touched_only(
  self,
  before: Hints,
  origin: Branch,
  branch: Branch,
  children: [Branch],
) -> Bool {
  every other: Branch {
    (other == branch or @sizes.get(other) == before.sizes.get(other))
      and (other == origin or identical(@leftovers.get(other), before.leftovers.get(other)))
      and if @nearest.get(other) is some(link) {
        before.nearest.get(other) == link or (link == origin and children.has(other))
      }
  }
}

// Whether each branch draws only on a leftover under its own top.
pub spec fn Hints.keeps_apart(self, tops: Tops) -> Bool {
  every branch: Branch {
    if @nearest.get(branch) is some(origin) { share_a_top(tops, branch, origin) }
  }
}

// Whether the hints and leftovers are as they were, except under a branch's own top.
pub spec fn Hints.spares_other_tops(self, before: Hints, tops: Tops, branch: Branch) -> Bool {
  every other: Branch {
    share_a_top(tops, other, branch)
      or (@sizes.get(other) == before.sizes.get(other)
        and identical(@leftovers.get(other), before.leftovers.get(other)))
  }
}
