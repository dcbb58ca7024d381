// Proves that a visit or a skip under one top neither changes nor finishes a watch under another.
// This file is only here for its proofs.

part of watches

import ./apart { Tops, share_a_top }

pub fn start_watches_apart(tops: Tops) -> Watches<Int> {
  claim result.keeps_apart(tops)

  Watches<Int>.new()
}

pub fn watch_apart(edit watches: Watches<Int>, tops: Tops, branch: Branch) {
  proved require watches.keeps_apart(tops) and not watches.has_node(branch)

  claim watches.keeps_apart(tops) and watches.spares_other_tops(old watches, tops, branch)

  watches.add(branch)
}

pub fn pass_watches_apart(
  edit watches: Watches<Int>,
  tops: Tops,
  branch: Branch,
  node: Int,
  weight: Int,
  children: [Branch],
) {
  proved require watches.keeps_apart(tops)
  proved require children.all(child => share_a_top(tops, child, branch))

  claim watches.keeps_apart(tops) and watches.spares_other_tops(old watches, tops, branch)

  watches.pass(branch, node, weight, children)
}

// `pass` uses this partway through, before it finishes any watch.
proof fn stays_apart<Node: Owned>(
  before: Watches<Node>,
  after: Watches<Node>,
  watched: Branch,
  branch: Branch,
  children: [Branch],
) {
  require after.has_touched_only(before, watched, children)
    and before.nearest.get(branch) == watched

  claim every tops: Tops {
    if before.keeps_apart(tops) and children.all(child => share_a_top(tops, child, branch)) {
      share_a_top(tops, watched, branch)
        and after.keeps_apart(tops)
        and after.spares_other_tops(before, tops, branch)
    }
  }
}

// Whether just one watch has changed, and only the children have a new link.
spec fn Watches.has_touched_only(
  self,
  before: Watches<Node>,
  watched: Branch,
  children: [Branch],
) -> Bool {
  every other: Branch {
    @open.get(other)?.outer == before.open.get(other)?.outer
      and (other == watched or identical(@open.get(other), before.open.get(other)))
      and if @nearest.get(other) is some(link) {
        before.nearest.get(other) == link or (link == watched and children.has(other))
      }
  }
}

// Whether a change that began at one branch, and has come to another, has stayed under one top.
spec fn Watches.has_kept_to_one_top(
  self,
  before: Watches<Node>,
  start: Branch,
  branch: Branch,
) -> Bool {
  every tops: Tops {
    if before.keeps_apart(tops) {
      share_a_top(tops, branch, start)
        and @keeps_apart(tops)
        and @spares_other_tops(before, tops, start)
    }
  }
}

// Whether each branch and each watch adds its weight only to a watch under its own top.
pub spec fn Watches.keeps_apart(self, tops: Tops) -> Bool {
  every branch: Branch {
    (if @nearest.get(branch) is some(watched) { share_a_top(tops, branch, watched) })
      and (if @open.get(branch)?.outer is some(outer) { share_a_top(tops, branch, outer) })
  }
}

// Whether the unfinished watches are as they were, except under a branch's own top.
pub spec fn Watches.spares_other_tops(
  self,
  before: Watches<Node>,
  tops: Tops,
  branch: Branch,
) -> Bool {
  every other: Branch {
    share_a_top(tops, other, branch) or identical(@open.get(other), before.open.get(other))
  }
}
