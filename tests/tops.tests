import random
import treesize { Branch, Finished, Listing, Refusal, Report, Survey, root }
import ./trees { binary, hundred, outlook, probed, visit_all, visit_top }

// Visits the branches and all that's inside them in a random order, and calls `check` after each.
fn walk_all(edit survey: Survey<Text>, branches: [Branch], seed: Int, check: fn(Report)) {
  var waiting = copy branches, rng = random.new(seed)
  while not waiting.is_empty() {
    waiting.append(survey.visit(waiting.remove(rng.below(waiting.size)), hundred))
    check(survey.report())
  }
}

test "an added top waits as a branch of its own, and the total covers every top" {
  var survey = Survey<Text>.new("top")
  x = survey.add_top("X")
  expect survey.is_waiting(x) and survey.node(x) == "X" and x.depth == root.depth
  expect survey.report().seen == 0 and outlook(edit survey) == (2.0, 0.0, F64.infinity())

  again = survey.add_top("X")
  expect again != x and again != root
  walk_all(edit survey, [root, x, again], each(0..10), report => {
    expect report.progress.is_complete() == (report.seen == 120)
  })

  expect survey.report().exact_total() == 120
}

test "another top's leftover doesn't stand for an added one" {
  var survey = Survey<Text>.new("top")
  survey.hint(root, 100)
  _ = visit_top(edit survey)
  x = survey.add_top("X")
  expect survey.neediest(each(0, 1, 2, 3)) == x
  expect probed(edit survey, 2) == ["X", "leaf of X"]
  expect outlook(edit survey) == (109.0, 99.0, 10.0)
}

test "with a right hint for each top, every report gives the true total" {
  var survey = Survey<Text>.new("top")
  survey.hint(root, 100)
  (a, b, c) = visit_top(edit survey)
  visit_all(edit survey, [a])
  x = survey.add_top("X")
  survey.hint(x, 10)
  walk_all(edit survey, [b, c, x], each(0..10), report => {
    expect report.total == 110.0 and report.spread == 0.0
  })

  expect survey.report().exact_total() == 110
}

test "a watch on one top doesn't wait for another" {
  var survey = Survey<Text>.new("top")
  survey.watch(root)
  (a, b, c) = visit_top(edit survey)
  x = survey.add_top("X")
  survey.watch(x)
  leaves = survey.visit(x, hundred)
  visit_all(edit survey, leaves[..4])
  walk_all(edit survey, [a, b, c], 1, _ => {})
  expect survey.collect() == [Finished { branch: root, node: "top", weight: 100 }]
  expect not survey.is_done()

  for leaf in leaves[4..] { survey.skip(leaf) }
  expect survey.collect() == [Finished { branch: x, node: "X", weight: 5 }]
  expect survey.report().exact_total() == 105
}

test "added tops are guessed from a probed one, which keeps its probes" {
  var survey = Survey<Text>.new("X")
  survey.probe(2, hundred, () => 0)
  expect survey.report().remaining == 10.0
  (b, c) = (survey.add_top("B"), survey.add_top("C"))
  expect survey.report().remaining == 30.0
  for branch in [b, c] { survey.probe_branch(branch, 2, hundred, () => 0) }
  expect survey.report().remaining == 108.0
  expect survey.probe_results(root) is some(results) and (results.count, results.mean) == (1, 10.0)
}

test "a top that's added far above the waiting branches is probed along with them" {
  var survey = Survey<Text>.new("1"), branch = root
  for link in 2..=1000 {
    branch = survey.visit(branch, _ => Listing<Text> { children: ["{link}"] })[0]
  }

  _ = survey.add_top("X")
  expect probed(edit survey, 3) == ["1000", "X", "leaf of X"]
  expect survey.report().seen == 999 and survey.report().remaining == 11.0
}

test "a probe that was cut short goes on after a top is added" {
  var survey = Survey<Text>.new("X")
  expect probed(edit survey, 1) == ["X"]
  _ = survey.add_top("B")
  expect probed(edit survey, 3) == ["leaf of X", "B", "leaf of B"]
}

test "the bar waits for the walk to catch up with an added top" {
  var survey = Survey<Text>.new("X")
  survey.hint(root, 10)
  leaves = survey.visit(root, hundred)
  visit_all(edit survey, leaves[..4])
  expect "{survey.report().progress}" == "50.00%"

  top = survey.add_top("top")
  survey.hint(top, 100)
  walk_all(edit survey, [top].list() + leaves[4..], 1, report => {
    expect F64(report.progress.hundredths)
      == max(5000.0, (F64(report.seen * 10_000) / 110.0).round())
  })
}

test "a top is refused once a report has shown completion" {
  var survey = Survey<Int>.new(0)
  if each(true, false) { survey.skip(root) } else { _ = survey.visit(root, binary) }
  last = survey.report()
  expect survey.add_top(1) fails :already_complete
  expect survey.is_done() and survey.report() == last
  expect "{Refusal.already_complete}" == "a report has already shown that the walk is complete"
}

test "a top is accepted when nothing waits, if no report has shown completion" {
  var survey = Survey<Int>.new(2), stack = [root].list()
  while stack.pop() is some(branch) {
    _ = survey.report()
    stack.append(survey.visit(branch, binary))
  }

  expect survey.is_done()
  top = survey.add_top(0)
  expect not survey.is_done() and survey.report().exact_total() is none
  expect survey.neediest(0) == top and outlook(edit survey) == (7.0, 0.0, 7.0)
  _ = survey.visit(top, binary)
  expect survey.report().exact_total() == 8
}

type Call = visit(weight: u8, width: Width) | skip | hint(size: u16) | watch
type Width = Int where 0 <= it <= 3

// Makes a call, and returns the branches that wait in place of the one that it's about.
fn Call.make(self, edit survey: Survey<Int>, branch: Branch) -> List<Branch> {
  match self {
    :visit(weight, width) => return survey.visit(branch, node => {
      Listing { children: List.filled_by(width, at => node * 4 % 1_000_003 + at), weight }
    })
    :skip => {
      survey.skip(branch)
      return []
    }
    :hint(size) => survey.hint(branch, size % 1000) catch :already_hinted {}
    :watch => survey.watch(branch)
  }

  [branch]
}

// A waiting branch in the survey of all the tops, and its twin in the survey of just its own.
data Twins { top: Size, together: Branch, apart: Branch }

test "each top has the leftovers and watched weights that it would have in a survey of its own" (
  steps: [(u8, Call); 60],
) {
  var survey = Survey<Int>.new(0), singles = [Survey<Int>.new(0)].list()
  var waiting = [Twins { top: 0, together: root, apart: root }].list()
  for (pick, call) in steps {
    if pick % 16 == 1 or waiting.size == 1 {
      top = singles.size
      singles.push(Survey<Int>.new(top))
      waiting.push(Twins { top, together: survey.add_top(top), apart: root })
    }

    twins = waiting.remove(Int(pick) % waiting.size)
    edit single = singles[twins.top]
    apart = call.make(edit single, twins.apart)
    for at, together in call.make(edit survey, twins.together) {
      waiting.push(Twins { top: twins.top, together, apart: apart[at] })
    }

    expect survey.collect().map(it => (it.node, it.weight))
      == single.collect().map(it => (it.node, it.weight))

    var hinted = 0.0
    for edit other in singles { hinted += other.report().hinted }
    expect survey.report().hinted == hinted and survey.seen == singles.sum(it => it.seen)
  }
}
