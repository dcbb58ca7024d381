import random
import treesize { Branch, Listing, Survey, root }
import ./trees { binary, full, opened, outlook, queens }

test "with no probes, the part already walked stands in for the rest" {
  var survey = Survey<Int>.new(5), stack = [root].list()
  while stack.pop() is some(branch) {
    stack.append(survey.visit(branch, height => full(height, 3)))

    // The sixth visit is to the first leaf.
    if survey.seen >= 6 { expect survey.report().total == 364.0 }
  }

  expect survey.report().remaining == 0.0
}

test "a branch at a depth that nothing has explored counts as one node" {
  var survey = Survey<Int>.new(9)
  expect survey.report().total == 1.0
  _ = survey.visit(root, binary)
  expect survey.report().total == 3.0
}

test "weights are estimated in place of nodes, and a skipped branch weighs nothing" {
  var survey = Survey<Int>.new(1)
  files = survey.visit(root, _ => Listing<Int> { children: [0, 0, 0, 0], weight: 0 })
  _ = survey.visit(files[0], _ => Listing<Int> { children: [], weight: 500 })
  expect survey.report().remaining == 1500.0
  survey.skip(files[1])
  expect survey.report().remaining == 500.0
}

test "what a probe found at a depth stands in for the unprobed branches there" {
  var (survey, found) = opened([2, 2])
  survey.probe_branch(found[0], 3, height => Listing { ..full(height, 3), weight: 10 }, () => 0)
  _ = survey.visit(found[1], binary)

  // The probed branch has 13 nodes that weigh 10. Each of the other's two children is taken for 4.
  expect survey.report().remaining == 130.0 + 2.0 * 40.0
}

test "a finished chain still counts in the guess for its siblings" {
  var (survey, found) = opened([1, 1, 99_999])
  var stack = [found[2]].list()
  while stack.pop() is some(branch) {
    stack.append(survey.visit(branch, height => full(height, 1)))
  }

  report = survey.report()
  expect report.seen == 100_001 and report.remaining == 200_000.0 and report.spread == 200_000.0
  expect "{report.progress}" == "33.33%"
}

// A node of the spine has a leaf, and then the rest of the spine.
fn spine(length: Int) -> Listing<Int> {
  if length == 0 { Listing { children: [] } } else { Listing { children: [0, length - 1] } }
}

test "a walk past dead ends is far overestimated, until the waiting branches are probed" {
  var survey = Survey<Int>.new(50), branch = root, rng = random.new(1)
  for _ in 0..50 { branch = survey.visit(branch, spine)[1] }
  expect survey.report().remaining > 1e12

  expect survey.probe(51, spine, () => rng.next()) == 51
  expect survey.report().remaining == 51.0 and survey.report().spread == 0.0
}

test "progress waits while there's nothing to go on, and then counts the work so far" {
  var survey = Survey<Int>.new(99), branch = root
  for _ in 0..25 {
    branch = survey.visit(branch, height => full(height, 1))[0]
    expect "{survey.report().progress}" == "0.00%"
  }

  survey.probe(75, height => full(height, 1), () => 0)
  expect "{survey.report().progress}" == "25.00%"
}

test "one empty branch doesn't fill the bar while its siblings are unknown" {
  var (survey, found) = opened(List.filled(10, 10))
  empty = Listing<Int> { children: [], weight: 0 }
  match each("skip", "visit", "probe") {
    "skip" => survey.skip(found[0])
    "visit" => _ = survey.visit(found[0], _ => empty)
    else => _ = survey.probe_branch(found[0], 1, _ => empty, () => 0)
  }

  report = survey.report()
  expect "{report.progress}" == "0.00%" and report.spread == F64.infinity()

  // Each of the other nine has 11 nodes, so the top is one in a hundred.
  for branch in found[1..] {
    survey.probe_branch(branch, 11, height => full(height, 1), () => 0)
  }

  expect "{survey.report().progress}" == "1.00%"
}

test "a report before any probe can use up most of the bar, which then waits for the walk" {
  var (survey, found) = opened([0, 1])
  _ = survey.visit(found[0], binary)
  expect outlook(edit survey) == (1.0, 0.0, 1.0) and "{survey.report().progress}" == "66.67%"

  survey.hint(found[1], 15)
  var stack = [found[1]].list()
  while survey.seen < 12 and stack.pop() is some(branch) {
    stack.append(survey.visit(branch, height => full(height, 14)))
    expect "{survey.report().progress}" == if survey.seen <= 11 { "66.67%" } else { "70.59%" }
  }

  expect survey.seen == 12
}

test "a walk that sees nothing still completes" {
  var survey = Survey<Int>.new(0)
  expect not survey.report().progress.is_complete()
  survey.skip(root)
  expect survey.report().progress.is_complete() and survey.report().total == 0.0
}

test "progress follows a real search closely, depth first or breadth first" {
  is_depth_first = each(true, false)
  var survey = Survey<List<Int>>.new([]), rng = random.new(each(0..3)), queue = Deque<Branch>()
  queue.push_back(root)
  survey.probe(200, placed => queens(placed, 9), () => rng.next())
  while (if is_depth_first { queue.pop_back() } else { queue.pop_front() }) is some(branch) {
    for child in survey.visit(branch, placed => queens(placed, 9)) { queue.push_back(child) }
    if survey.seen % 20 != 0 { continue }

    survey.probe(1, placed => queens(placed, 9), () => rng.next())
    expect (survey.report().progress.out_of(100) - survey.seen * 100 / 8394).abs() <= 10
  }

  expect survey.report().total == 8394.0
}
