// Where probes go when the package places them.
import random
import treesize { Branch, Listing, Survey, root }
import ./trees { binary, opened }

// Leaves so many forks of two leaves waiting at each depth from 1 down, and returns their branches.
fn forks_at_depths(counts: [Int]) -> (Survey<Int>, List<List<Branch>>) {
  var survey = Survey<Int>.new(0), spine = root, depths = List<List<Branch>>()
  for count in counts {
    var found = survey.visit(spine, _ => Listing { children: List.filled(count + 1, 1) })
    spine = found.remove(0)
    depths.push(found)
  }

  survey.skip(spine)
  (survey, depths)
}

fn probes_of(survey: Survey<Int>, branches: [Branch]) -> Int {
  branches.sum(branch => survey.probe_results(branch)?.count else 0)
}

test "every depth gets a probe before a crowded one gets its second" {
  var (survey, depths) = forks_at_depths([1, 1, 1000, 1, 1]), rng = random.new(1)
  survey.probe(2 * 5, binary, () => rng.next())
  expect depths.all(branches => probes_of(survey, branches) == 1)
}

test "a crowded depth gets most of the probes, but doesn't shut out a lone branch" {
  (counts, lone) = each(([1, 10_000], 0), ([10_000, 1], 1))
  var (survey, depths) = forks_at_depths(counts), rng = random.new(1)
  survey.probe(2 * 1000, binary, () => rng.next())
  expect 250 <= probes_of(survey, depths[lone]) <= 340
}

test "the depths that a walk passes through don't take every turn from one that waits" {
  var (survey, found) = opened([1, 1, 200]), link = found[1]

  // This explores the depths, since one that's unexplored would always come first.
  survey.probe_branch(found[2], 201, binary, () => 0)
  survey.skip(found[2])
  for _ in 0..100 {
    link = survey.visit(link, _ => Listing<Int> { children: [1] })[0]
    survey.probe(2, binary, () => 0)
  }

  expect probes_of(survey, [found[0]]) == 50
}

test "probing a branch of my own choice uses no turn" {
  var (survey, found) = opened([1, 2]), rng = random.new(each(0..4))
  a = found[0]
  b = survey.visit(found[1], _ => Listing<Int> { children: [1] })[0]
  survey.probe(2, binary, () => rng.next())
  expect (probes_of(survey, [a]), probes_of(survey, [b])) == (0, 1)

  survey.probe_branch(a, 10, binary, () => rng.next())
  expect (probes_of(survey, [a]), probes_of(survey, [b])) == (5, 1)
  for counts in [(6, 1), (6, 2)] {
    survey.probe(2, binary, () => rng.next())
    expect (probes_of(survey, [a]), probes_of(survey, [b])) == counts
  }
}

data Unreadable {}

test "a branch that can't be listed gets ever fewer turns, even with a depth to itself" {
  var (survey, depths) = forks_at_depths([1, 1]), failures = 0
  locked = survey.add_top(-1)
  for _ in 0..1000 {
    _ = survey.probe(
      2,
      node => if node < 0 { fail Unreadable {} } else { binary(node) },
      () => 0,
    ) catch _ {
      failures += 1
      0
    }
  }

  expect survey.is_waiting(locked) and 3 <= failures <= 30
  expect depths.all(branches => probes_of(survey, branches) >= 450)
}
