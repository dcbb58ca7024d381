// Where probes go when the package places them.
import random
import treesize { Branch, Listing, Survey, root }
import ./trees { Unreadable, binary, full, opened, waiting_at_depths }

// In `binary`, this is a node with two leaves.
const fork: Int = 1

fn probes_of(survey: Survey<Int>, branches: [Branch]) -> Int {
  branches.sum(branch => survey.probe_results(branch)?.count else 0)
}

test "every depth gets a probe before a crowded one gets its second" {
  var (survey, depths) = waiting_at_depths([1, 1, 1000, 1, 1], fork), rng = random.new(1)
  survey.probe(2 * 5, binary, () => rng.next())
  expect depths.all(branches => probes_of(survey, branches) == 1)
}

test "a crowded depth gets most of the probes, but doesn't shut out a lone branch" {
  (counts, lone) = each(([1, 10_000], 0), ([10_000, 1], 1))
  var (survey, depths) = waiting_at_depths(counts, fork), rng = random.new(1)
  survey.probe(2 * 1000, binary, () => rng.next())
  expect 250 <= probes_of(survey, depths[lone]) <= 340
}

test "the depths that a walk passes through don't take every turn from one that waits" {
  var (survey, found) = opened([1, 1, 200]), link = found[1]

  // This explores the depths, since one that's unexplored would always come first.
  survey.probe_branch(found[2], 201, binary, () => 0)
  survey.skip(found[2])
  for _ in 0..100 {
    link = survey.visit(link, _ => Listing<Int> { children: [1] })[0]
    survey.probe(2, binary, () => 0)
  }

  expect probes_of(survey, [found[0]]) == 50
}

test "probing a branch of my own choice uses no turn" {
  var (survey, found) = opened([1, 2]), rng = random.new(each(0..4))
  a = found[0]
  b = survey.visit(found[1], _ => Listing<Int> { children: [1] })[0]
  survey.probe(2, binary, () => rng.next())
  expect (probes_of(survey, [a]), probes_of(survey, [b])) == (0, 1)

  survey.probe_branch(a, 10, binary, () => rng.next())
  expect (probes_of(survey, [a]), probes_of(survey, [b])) == (5, 1)
  for counts in [(6, 1), (6, 2)] {
    survey.probe(2, binary, () => rng.next())
    expect (probes_of(survey, [a]), probes_of(survey, [b])) == counts
  }
}

test "a branch that can't be listed gets ever fewer turns, even with a depth to itself" {
  var (survey, depths) = waiting_at_depths([1, 1], fork), failures = 0
  locked = survey.add_top(-1)
  for _ in 0..1000 {
    _ = survey.probe(
      2,
      node => if node < 0 { fail Unreadable {} } else { binary(node) },
      () => 0,
    ) catch _ {
      failures += 1
      0
    }
  }

  expect survey.is_waiting(locked) and 3 <= failures <= 30
  expect depths.all(branches => probes_of(survey, branches) >= 450)
}

test "probing stops early once every waiting branch has been seen whole" {
  var (survey, _) = opened([0, 2, 1])
  expect survey.probe(100, height => full(height, 1), () => 0) == 6
  expect survey.neediest(0) is none and survey.report().total == 7.0
}

test "branches that seem to weigh nothing are all probed again" {
  var (survey, found) = opened([1, 1, 1])
  survey.probe(12, height => Listing { ..binary(height), weight: 0 }, () => 0)
  expect found.all(branch => survey.probe_results(branch)?.count == 2)
}

test "probes finish even on a budget of one listing at a time" {
  var (survey, _) = opened(List.filled(100, 4))
  var rng = random.new(1)
  for _ in 0..5 { survey.probe(1, binary, () => rng.next()) }
  expect survey.report().remaining == 3100.0
}

test "a wide node is sampled fairly, even if its children are sorted by size" {
  var (survey, _) = opened(List.filled_by(10_000, size => size))
  var rng = random.new(each(0..4))
  survey.probe(400, weight => Listing<Int> { children: [], weight }, () => rng.next())
  expect (survey.report().remaining / 49_995_000.0).is_near(1.0, 0.1)
}

// Node -1 can't be listed.
fn binary_or_locked(node: Int) -> Listing<Int> {
  if node == -1 { fail Unreadable {} }
  binary(node)
}

test "a branch that can't be listed doesn't take every probe" {
  var (survey, found) = opened([3, -1, 5])
  for _ in 0..20 {
    survey.probe(100, binary_or_locked, () => 1) catch _ {}
  }

  expect [found[0], found[2]].all(branch => (survey.probe_results(branch)?.count else 0) >= 10)
  expect survey.probe_results(found[1]) is none
}

type Height = Int where 1 <= it <= 4

// A full binary branch, which may wait below the others. Its nodes at one height can't be listed,
// unless that's above its first node.
data Folder { height: Height, is_deeper: Bool, is_probed: Bool, locked_height: Height }

test "every branch keeps getting its turn, whichever listings fail" (
  folders: [Folder; 4],
  seed: u8,
) {
  // A node is the position of its folder, and its height.
  var survey = Survey<(Int, Int)>.new((0, 0)), rng = random.new(seed), turns = [0; 4]
  children = List.filled_by(4, at => (at, Int(folders[at].height)))
  found = survey.visit(root, _ => Listing { children })
  for at, folder in folders {
    var branch = found[at]
    if folder.is_deeper {
      branch = survey.visit(branch, node => Listing { children: [node] })[0]
    }

    if folder.is_probed {
      survey.probe_branch(branch, 10, node => halves(node), () => 0)
    }
  }

  for _ in 0..100 {
    survey.probe(
      10,
      ((at, height)) => {
        if height == folders[at].height { turns[at] += 1 }
        if height == folders[at].locked_height { fail Unreadable {} }
        halves((at, height))
      },
      () => rng.next(),
    ) catch _ {}
  }

  expect turns.all(count => count >= 3)
}

fn halves(node: (Int, Int)) -> Listing<(Int, Int)> {
  Listing { children: binary(node.1).children.map(height => (node.0, height)) }
}
