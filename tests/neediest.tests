import random
import treesize { Listing, Survey, root }
import ./trees { binary, full, opened }

test "a branch with no probe is needier than one like it that has some" {
  var (survey, found) = opened([3, 3, 3])
  survey.probe_branch(found[0], 4, binary, () => 0)
  expect Set.of([survey.neediest(0), survey.neediest(1)])
    == Set.of([some(found[1]), some(found[2])])
}

test "a large branch is needier than a small one, but the small one gets its turn" {
  var (survey, found) = opened([1, 7])
  survey.probe_branch(found[0], 2, binary, () => 0)
  survey.probe_branch(found[1], 8, binary, () => 0)
  expect survey.neediest(0) == found[1]
  survey.probe_branch(found[1], 8 * 10, binary, () => 0)
  expect survey.neediest(0) == found[0]
}

test "a depth's need grows with the number of branches that each probed one stands for" {
  // One branch of 15 nodes waits at depth 1, and a few of 3 nodes at depth 2.
  (small_ones, neediest_depth) = each((2, 1), (3, 2))
  var (survey, found) = opened([3, 2])
  deeper = survey.visit(found[1], height => full(height, small_ones))
  survey.probe_branch(found[0], 4, binary, () => 0)
  survey.probe_branch(deeper[0], 2, binary, () => 0)

  // The large one needs (1 + 15 + 15) / 2, and an unprobed small one 1 + 3 + 3 for each of them.
  expect survey.neediest(0)?.depth == neediest_depth
}

test "a branch at a depth that nothing has explored is needier than a huge one" {
  var (survey, found) = opened([1, 1])
  _ = survey.visit(found[0], _ => Listing<Int> { children: [0, 0], weight: 1_000_000 })
  expect survey.neediest(0)?.depth == 2 and survey.neediest(1)?.depth == 2
  expect survey.neediest(0) != survey.neediest(1)
}

// Node -1 has two equal leaves, and node -2 has two unequal ones of the same total weight.
fn even_or_uneven(node: Int) -> Listing<Int> {
  match node {
    -1 => Listing { children: [50, 50] }
    -2 => Listing { children: [1, 99] }
    else => Listing { children: [], weight: node }
  }
}

test "of two branches of one size, the one whose probes disagree is needier" {
  var (survey, found) = opened(each([-1, -2], [-2, -1]))
  for branch in found {
    for side in 0..2 {
      survey.probe_branch(branch, 2, even_or_uneven, () => u64(side))
    }
  }

  expect survey.neediest(0) is some(branch) and survey.node(branch) == -2
}

test "probing stops early once every waiting branch has been seen whole" {
  var (survey, _) = opened([0, 2, 1])
  expect survey.probe(100, height => full(height, 1), () => 0) == 6
  expect survey.neediest(0) is none and survey.report().total == 7.0
}

test "branches that seem to weigh nothing are all probed again" {
  var (survey, found) = opened([1, 1, 1])
  survey.probe(12, height => Listing { ..binary(height), weight: 0 }, () => 0)
  expect found.all(branch => survey.probe_results(branch)?.count == 2)
}

test "probes finish even on a budget of one listing at a time" {
  var (survey, _) = opened(List.filled(100, 4))
  var rng = random.new(1)
  for _ in 0..5 { survey.probe(1, binary, () => rng.next()) }
  expect survey.report().remaining == 3100.0
}

test "a wide node is sampled fairly, even if its children are sorted by size" {
  var (survey, _) = opened(List.filled_by(10_000, size => size))
  var rng = random.new(each(0..4))
  survey.probe(400, weight => Listing<Int> { children: [], weight }, () => rng.next())
  expect (survey.report().remaining / 49_995_000.0).is_near(1.0, 0.1)
}

data Unreadable {}

// Node -1 can't be listed.
fn binary_or_locked(node: Int) -> Listing<Int> {
  if node == -1 { fail Unreadable {} }
  binary(node)
}

test "a branch that can't be listed doesn't take every probe" {
  var (survey, found) = opened([3, -1, 5])
  for _ in 0..20 {
    survey.probe(100, binary_or_locked, () => 1) catch _ {}
  }

  expect [found[0], found[2]].all(branch => (survey.probe_results(branch)?.count else 0) >= 10)
  expect survey.probe_results(found[1]) is none
}

type Height = Int where 1 <= it <= 4

// A full binary branch, which may wait below the others. Its nodes at one height can't be listed,
// unless that's above its top.
data Folder { height: Height, is_deeper: Bool, is_probed: Bool, locked_height: Height }

test "every branch keeps getting its turn, whichever listings fail" (
  folders: [Folder; 4],
  seed: u8,
) {
  // A node is the position of its folder, and its height.
  var survey = Survey<(Int, Int)>.new((0, 0)), rng = random.new(seed), turns = [0; 4]
  tops = List.filled_by(4, at => (at, Int(folders[at].height)))
  found = survey.visit(root, _ => Listing { children: tops })
  for at, folder in folders {
    var branch = found[at]
    if folder.is_deeper {
      branch = survey.visit(branch, top => Listing { children: [top] })[0]
    }

    if folder.is_probed {
      survey.probe_branch(branch, 10, node => halves(node), () => 0)
    }
  }

  for _ in 0..100 {
    survey.probe(
      10,
      ((at, height)) => {
        if height == folders[at].height { turns[at] += 1 }
        if height == folders[at].locked_height { fail Unreadable {} }
        halves((at, height))
      },
      () => rng.next(),
    ) catch _ {}
  }

  expect turns.all(count => count >= 3)
}

fn halves(node: (Int, Int)) -> Listing<(Int, Int)> {
  Listing { children: binary(node.1).children.map(height => (node.0, height)) }
}
