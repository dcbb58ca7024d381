// Checks that memory follows the branches that wait at once, and not all that were ever found. A
// test can't see the spare room in a Set or a Map, so this reads the process's peak.
import unix { Process }
import ../treesize { Branch, Listing, Survey, root }

const width = 10_000
const max_megabytes = 400

// A node is known by its height. Its first child is one lower, and the others are leaves.
fn list(height: Int) -> Listing<Int> {
  if height == 0 { return Listing { children: [] } }
  Listing { children: [height - 1].list() + List.filled(width - 1, 0) }
}

// Puts one leaf aside at each depth, so that no depth is empty until the end.
fn walk(height: Int, is_probed: Bool = false, is_hinted: Bool = false) {
  var survey = Survey<Int>.new(height), branch = root, put_aside = List<Branch>()
  for depth in 0..height {
    if is_hinted {
      survey.hint(branch, (height - depth) * width + 1)
      survey.watch(branch)
    }

    children = survey.visit(branch, list)
    if is_probed {
      for leaf in children[1..] { survey.probe_branch(leaf, 1, list, () => 0) }
    }

    for leaf in children[2..] { _ = survey.visit(leaf, list) }
    put_aside.push(children[1])
    branch = children[0]
  }

  for leaf in [branch].list() + put_aside { _ = survey.visit(leaf, list) }
  if survey.report().exact_total() != height * width + 1 { panic("the final total isn't exact") }

  :ok(_, _, peak) = Process.resource_usage() else panic("can't read the peak memory")
  Console.print("{survey.seen} nodes seen, and a peak of {peak / 1_000_000} MB so far")
  if peak >= max_megabytes * 1_000_000 { panic("the walk took too much memory") }
}

fn main() {
  walk(2000)

  // Probed branches are kept apart from the others, and take more room and time.
  walk(500, is_probed: true)

  // Each depth then has a leftover, which ends up standing for one leaf.
  walk(1200, is_hinted: true)
}
