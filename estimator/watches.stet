// Adds up the weight that's visited in each watched branch. A visit touches only the nearest watch,
// whose weight passes to the next one out when it finishes, so nesting costs no time.

part proofs/watches_apart

import ./branch { Branch }

pub data Finished<Node: Owned> { branch: Branch, node: Node, weight: Int }

// A watched branch that isn't finished.
type Watch<Node: Owned> {
  outer: Branch?,      // The nearest watch above it.
  node: Node? = none,  // Its first node, once the walk has passed that.
  weight: Int = 0,     // Leaves out the inner watches that aren't finished.
  pending: Size = 1,   // The waiting branches and inner watches whose nearest watch this is.
}

pub type Watches<Node: Owned> {
  open: Map<Branch, Watch<Node>> = Map(),
  nearest: Map<Branch, Branch> = Map(),  // The watch at or above each waiting branch that has one.
  finished: List<Finished<Node>> = [],
}
  // A watch finishes only once.
  claim every at, done in @finished {
    not @open.has(done.branch) and not any_is(@finished[..at], done.branch)
  }

pub fn Watches.new() -> Watches<Node> { Watches {} }

pub fn Watches.is_idle(self) -> Bool { @nearest.is_empty() }

// Watches a waiting branch. The new watch takes its place among what the outer one has pending.
pub fn Watches.add(edit self, branch: Branch) {
  proved require not @has_node(branch)

  claim every other: Branch { other == branch or @has(other) == (old self).has(other) }
  claim every other: Branch { @has_node(other) == (old self).has_node(other) }

  outer = @nearest.put(branch, branch)
  if outer != branch { @open[branch] = Watch { outer } }
}

// Records that the walk has visited or skipped a branch, and takes its node.
pub fn Watches.pass(edit self, branch: Branch, take node: Node, weight: Int, children: [Branch]) {
  claim every other: Branch { @has(other) == (old self).has(other) }
  claim every other: Branch {
    if @has_node(other) { other == branch or (old self).has_node(other) }
  }

  watched = @nearest.swap_remove(branch) else return
  for child in children { @nearest[child] = watched }
  edit watch = @open[watched]
  if watched == branch { watch.node = node }
  watch.weight += weight
  watch.pending += children.size - 1
  proof stays_apart(old self, self, watched, branch, children)
  if watch.pending == 0 { @finish(watched) }
}

pub fn Watches.collect(edit self) -> List<Finished<Node>> { replace(edit @finished, []) }

// Finishes a watch, and each outer one that had nothing else pending.
fn Watches.finish(edit self, innermost: Branch) {
  claim every other: Branch { @has(other) == (old self).has(other) }
  claim every other: Branch { @has_node(other) == (old self).has_node(other) }
  claim @has_kept_to_one_top(old self, innermost, innermost)

  var branch = innermost
  loop {
    // The chain of outer watches never leaves the top that it began under.
    invariant @has_kept_to_one_top(old self, innermost, branch)

    Watch { outer, node, weight, .. } = @open.swap_remove(branch) else panic("the watch is open")
    @finished.push(Finished { branch, node: node else panic("its first node was passed"), weight })

    branch = outer else return
    edit watch = @open[branch]
    watch.weight += weight
    watch.pending -= 1
    if watch.pending > 0 { return }
  }
}

// Whether a branch has been watched, and not yet collected.
pub spec fn Watches.has(self, branch: Branch) -> Bool {
  @open.has(branch) or any_is(@finished, branch)
}

// Whether such a branch's first node has been given up by the walk.
pub spec fn Watches.has_node(self, branch: Branch) -> Bool {
  (@open.get(branch) is some(watch) and watch.node is not none) or any_is(@finished, branch)
}

spec fn any_is<Node: Owned>(finished: [Finished<Node>], branch: Branch) -> Bool {
  finished.any(done => done.branch == branch)
}
