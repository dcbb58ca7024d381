import random
import treesize { Listing, Survey, root }
import ./trees { binary, full, opened, outlook, queens }

test "the spread is infinite with nothing to go on, and zero once probes agree" {
  var survey = Survey<Int>.new(3)
  expect survey.report().spread == F64.infinity()
  survey.probe_branch(root, 4, binary, () => 0)
  expect survey.report().spread == 15.0
  survey.probe_branch(root, 4, binary, () => 1)
  expect survey.report().spread == 0.0
}

test "one probe is enough for a branch with no forks" {
  var survey = Survey<Int>.new(3)
  survey.probe_branch(root, 4, height => full(height, 1), () => 0)
  expect survey.report().total == 4.0 and survey.report().spread == 0.0
}

test "a guess that rests on no probe is taken to be off by its own size" {
  var (survey, found) = opened([0, 0, 0, 0])
  _ = survey.visit(found[0], _ => Listing<Int> { children: [], weight: 500 })
  expect survey.report().remaining == 1500.0 and survey.report().spread == 1500.0
}

test "a top that nothing has looked at isn't certain, however alike the probed ones are" {
  var survey = Survey<Int>.new(0)
  _ = survey.add_top(0)
  survey.probe(2, binary, () => 0)
  expect outlook(edit survey) == (2.0, 0.0, 0.0)

  huge = survey.add_top(20)
  expect outlook(edit survey) == (3.0, 0.0, 1.0)
  survey.hint(huge, 2_097_151)
  expect outlook(edit survey) == (2_097_153.0, 2_097_151.0, 0.0)
}

test "the errors at different depths combine as independent ones do" {
  var (survey, found) = opened([1, 2])
  deeper = survey.visit(found[1], height => full(height, 1))[0]
  survey.probe_branch(found[0], 2, height => full(height, 2), () => 0)
  survey.probe_branch(deeper, 2, height => full(height, 3), () => 0)
  expect survey.report().remaining == 3.0 + 4.0 and survey.report().spread == 5.0
}

test "the spread says how far estimates really fall from the truth" {
  var rng = random.new(1), squared_errors = 0.0, squared_spreads = 0.0
  branches_probed = each(5, 42)
  for _ in 0..100 {
    var survey = Survey<List<Int>>.new([]), waiting = survey.visit(root, eight_queens)
    waiting = waiting.flat_map(branch => survey.visit(branch, eight_queens))
    for branch in rng.sample(waiting, branches_probed) {
      survey.probe_branch(branch, 12, eight_queens, () => rng.next())
    }

    report = survey.report()
    squared_errors += (report.total - 2057.0).powi(2)
    squared_spreads += report.spread.powi(2)
  }

  expect 0.75 < (squared_errors / squared_spreads).sqrt() < 1.25
}

fn eight_queens(placed: List<Int>) -> Listing<List<Int>> { queens(placed, 8) }

// A node is a leaf, and is known by its weight.
fn leaf(weight: Int) -> Listing<Int> { Listing { children: [], weight } }

test "with unprobed branches at two depths, the spread is the larger guess and not their sum" {
  var (survey, heavy) = opened([10, 10, 10, 0])
  light = survey.visit(heavy[3], _ => Listing<Int> { children: [4, 4, 4] })
  for branch in heavy[..2] + light[..2] { survey.probe_branch(branch, 1, leaf, () => 0) }
  expect outlook(edit survey) == (42.0, 0.0, 10.0)

  survey.probe_branch(heavy[2], 1, leaf, () => 0)
  expect outlook(edit survey) == (42.0, 0.0, 4.0)
  survey.probe_branch(light[2], 1, leaf, () => 0)
  expect outlook(edit survey) == (42.0, 0.0, 0.0)
}
