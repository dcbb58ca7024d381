// Adds up the weight that's visited in each watched branch. A visit touches only the nearest watch,
// whose weight passes to the next one out when it finishes, so nesting costs no time.

import ./branch { Branch }

pub data Finished<Node: Owned> { branch: Branch, node: Node, weight: Int }

// A watched branch that isn't finished.
type Watch<Node: Owned> {
  outer: Branch?,      // The nearest watch above it.
  node: Node? = none,  // Its top, once the walk has passed that.
  weight: Int = 0,     // Leaves out the inner watches that aren't finished.
  pending: Size = 1,   // The waiting branches and inner watches whose nearest watch this is.
}

pub type Watches<Node: Owned> {
  open: Map<Branch, Watch<Node>> = Map(),
  nearest: Map<Branch, Branch> = Map(),  // The watch at or above each waiting branch that has one.
  finished: List<Finished<Node>> = [],
}

pub fn Watches.new() -> Watches<Node> { Watches {} }

pub fn Watches.is_idle(self) -> Bool { @nearest.is_empty() }

// Watches a waiting branch. The new watch takes its place among what the outer one has pending.
pub fn Watches.add(edit self, branch: Branch) {
  outer = @nearest.put(branch, branch)
  if outer != branch { @open[branch] = Watch { outer } }
}

// Records that the walk has visited or skipped a branch, and takes its node.
pub fn Watches.pass(edit self, branch: Branch, take node: Node, weight: Int, children: [Branch]) {
  top = @nearest.swap_remove(branch) else return
  for child in children { @nearest[child] = top }

  edit watch = @open[top]
  if top == branch { watch.node = node }
  watch.weight += weight
  watch.pending += children.size - 1
  if watch.pending == 0 { @finish(top) }
}

pub fn Watches.collect(edit self) -> List<Finished<Node>> { replace(edit @finished, []) }

// Finishes a watch, and each outer one that had nothing else pending.
fn Watches.finish(edit self, innermost: Branch) {
  var branch = innermost
  loop {
    Watch { outer, node, weight, .. } = @open.swap_remove(branch) else panic("the watch is open")
    @finished.push(Finished { branch, node: node else panic("its top was passed"), weight })

    branch = outer else return
    edit watch = @open[branch]
    watch.weight += weight
    watch.pending -= 1
    if watch.pending > 0 { return }
  }
}
