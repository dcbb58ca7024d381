// What a branch's children inherit from its probes when it's visited.
import random
import treesize { Listing, Survey, root }
import ./trees { binary, noted }

// Node -1 holds 200 folders of one leaf each, and node -2, which has 1,000 branches of 1,023 nodes.
fn one_huge_folder(node: Int) -> Listing<Int> {
  match node {
    -1 => Listing { children: List.filled(200, -3) + [-2] }
    -2 => Listing { children: List.filled(1000, 9) }
    -3 => Listing { children: [0] }
    else => binary(node)
  }
}

test "visiting the top doesn't lose a huge folder that probes had found" {
  var survey = Survey<Int>.new(-1), rng = random.new(each(1..=100))
  survey.probe(50_000, one_huge_folder, () => rng.next())
  found = survey.visit(root, one_huge_folder)
  expect found.count(branch => survey.probe_results(branch) is not none) == 201
  expect survey.report().remaining.is_near(1_023_401.0, 1e-6)
}

// Node 0 holds some leaves, which weigh 1, 2 and so on.
fn rising_leaves(node: Int, count: Size) -> Listing<Int> {
  if node > 0 { return Listing { children: [], weight: node } }
  Listing { children: List.filled_by(count, at => at + 1) }
}

test "leaves that probes have all seen leave nothing to guess" {
  var survey = Survey<Int>.new(0), rng = random.new(1)
  survey.probe(100_000, node => rising_leaves(node, 1000), () => rng.next())
  _ = survey.visit(root, node => rising_leaves(node, 1000))
  report = survey.report()
  expect report.remaining.is_near(500_500.0, 1e-6) and report.spread == 0.0
  expect survey.neediest(0) is none
}

test "no probe passes on if the number of children has changed, however many there were" {
  var survey = Survey<Int>.new(0), rng = random.new(1)
  survey.probe(100_000, node => rising_leaves(node, 1000), () => rng.next())
  found = survey.visit(root, node => rising_leaves(node, 999))
  expect found.size == 999 and found.all(branch => survey.probe_results(branch) is none)
}

test "a child that the first 256 probes missed inherits just one of the later ones" {
  var survey = Survey<Int>.new(2)
  for (child, count) in [(0, 1000), (1, 5)] {
    survey.probe_branch(root, 3 * count, three_pairs, () => u64(child))
  }

  expect survey.probe_results(root)?.count == 1005
  found = survey.visit(root, three_pairs)
  expect found.map(branch => survey.probe_results(branch)?.count) == [some(256), some(1), none]
}

fn three_pairs(height: Int) -> Listing<Int> {
  if height == 2 { Listing { children: [1, 1, 1] } } else { binary(height) }
}

type Width = Int where 2 <= it <= 6
type Count = Int where 0 <= it <= 300

// Some probes in a row, which all choose the same child.
data Burst { draw: u8, count: Count }

test "each child that a finished probe went through has a probe after the visit" (
  width: Width,
  bursts: [Burst; 6],
) {
  var survey = Survey<Int>.new(0), reached = List<Int>()
  for burst in bursts {
    survey.probe(
      2 * burst.count,
      node => rising_leaves(noted(node, edit reached), width),
      () => u64(burst.draw),
    )
  }

  for at, branch in survey.visit(root, node => rising_leaves(node, width)) {
    weight = at + 1
    expect survey.probe_results(branch)?.mean
      == if reached.has(weight) { some(F64(weight)) } else { none }
  }
}

test "probes made before the number of children changed don't crowd out those made since" {
  var survey = Survey<Int>.new(0), rng = random.new(1)
  survey.probe(2000, node => rising_leaves(node, 10), () => rng.next())
  width = each(9, 11)
  survey.probe(2000, node => rising_leaves(node, width), () => rng.next())
  found = survey.visit(root, node => rising_leaves(node, width))
  expect found.all(branch => survey.probe_results(branch)?.count == 1)
}

test "a child that comes and goes costs only the probes of the children reached meanwhile" {
  var survey = Survey<Int>.new(0)
  survey.probe(2 * 256, node => rising_leaves(node, 3), () => 0)
  for (child, width) in [(1, 3), (2, 3), (1, 4)] {
    survey.probe(2, node => rising_leaves(node, width), () => u64(child))
  }

  found = survey.visit(root, node => rising_leaves(node, 3))
  expect found.map(branch => survey.probe_results(branch)?.count) == [some(256), none, some(1)]
}
