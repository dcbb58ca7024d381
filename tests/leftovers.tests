import random
import treesize { Listing, Survey, root }
import ./trees { Unreadable, binary, hundred, opened, outlook, probed, visit_all, visit_top }

fn hinted_top(size: Int) -> Survey<Text> {
  var survey = Survey<Text>.new("top")
  survey.hint(root, size)
  survey
}

test "a right hint for the top gives the true total throughout, in any order" {
  var survey = hinted_top(100), waiting = [root].list(), rng = random.new(each(0..10))
  for visits in 1..=100 {
    expect survey.neediest(rng.next()) is none
    expect survey.probe(50, _ => panic("a covered branch was probed"), () => rng.next()) == 0
    waiting.append(survey.visit(waiting.remove(rng.below(waiting.size)), hundred))

    report = survey.report()
    expect report.total == 100.0 and report.progress.hundredths == 100 * visits
    expect outlook(edit survey) == (F64(100 - visits), F64(100 - visits), 0.0)
  }
}

test "a leftover counts for nothing once none of its branches waits" {
  var survey = hinted_top(200)
  (a, b, c) = visit_top(edit survey)
  survey.hint(b, 3)
  survey.hint(c, 150)
  expect survey.report().remaining == 199.0
  visit_all(edit survey, [a])
  expect survey.report().remaining == 153.0
  leaves = survey.visit(c, hundred)
  expect survey.report().remaining == 152.0
  visit_all(edit survey, leaves)
  expect survey.report().remaining == 3.0 and survey.report().total == 100.0
}

test "a used-up leftover's branches are estimated and probed, and no outer hint stands for them" {
  var survey = hinted_top(100)
  (_, _, c) = visit_top(edit survey)
  survey.hint(c, 10)
  leaves = survey.visit(c, hundred)
  visit_all(edit survey, leaves[..8])
  expect outlook(edit survey) == (90.0, 90.0, 0.0)
  visit_all(edit survey, leaves[8..9])
  expect outlook(edit survey) == (174.0, 89.0, 85.0)

  expect probed(edit survey, 1000) == List.filled(85, "leaf of C")
  expect leaves[9..].all(leaf => survey.probe_results(leaf)?.count == 1)
  expect outlook(edit survey) == (174.0, 89.0, 0.0)
}

test "hints can use up the leftover above them, and still count" {
  var survey = hinted_top(5)
  (a, b, c) = visit_top(edit survey)
  survey.hint(a, 1)
  survey.hint(b, 3)
  expect survey.neediest(0) == c and outlook(edit survey) == (5.0, 4.0, F64.infinity())
  survey.probe(2, hundred, () => 0)
  expect outlook(edit survey) == (99.0, 4.0, 95.0)
}

test "a skip takes nothing from a leftover, and a skipped hint gives nothing back" {
  var survey = hinted_top(100)
  (a, _, c) = visit_top(edit survey)
  survey.skip(a)
  expect survey.report().remaining == 99.0
  survey.hint(c, 95)
  survey.skip(c)
  expect outlook(edit survey) == (4.0, 4.0, 0.0)
}

test "in a scan by bytes, a right hint doubles the total unless the empty folder is hinted too" {
  (hints_folder, total, spread) = each((false, 2000.0, 1000.0), (true, 1000.0, F64.infinity()))
  var survey = hinted_top(1000)
  found = survey.visit(root, _ => Listing<Text> { children: ["file", "empty folder"], weight: 0 })
  if hints_folder { survey.hint(found[1], 0) }
  _ = survey.visit(found[0], _ => Listing<Text> { children: [], weight: 1000 })

  report = survey.report()
  expect report.total == total and report.spread == spread
}

test "a refused hint or a failed visit takes nothing from a leftover" {
  var survey = hinted_top(100)
  (a, b, _) = visit_top(edit survey)
  survey.hint(b, 3)
  expect survey.hint(b, 200) fails :already_hinted
  branch = each(a, b)
  expect survey.visit(branch, _ => fail Unreadable {}) fails Unreadable { .. }
  heavy = Listing<Text> { children: [], weight: Int.max_value() }
  expect survey.visit(branch, _ => heavy) fails :too_heavy
  expect outlook(edit survey) == (99.0, 99.0, 0.0)
}

test "a branch's probes count again once it's uncovered, and one that was cut short goes on" {
  var survey = Survey<Int>.new(4)
  survey.hint(root, 2)
  found = survey.visit(root, binary)
  survey.probe_branch(found[0], 4 + 3, binary, () => 0)
  expect survey.probe(1, binary, () => 0) == 0 and outlook(edit survey) == (1.0, 1.0, 0.0)

  if each(true, false) {
    survey.hint(found[1], 1)
  } else {
    _ = survey.visit(found[1], _ => binary(0))
  }

  report = survey.report()
  expect report.remaining - report.hinted == 15.0
  survey.probe(1, binary, () => 0)
  expect survey.probe_results(found[0])?.count == 2
}

test "a hint that's too low brings the bar near its end early, but never completes it" {
  var survey = hinted_top(50), stack = [root].list()
  while stack.pop() is some(branch) {
    stack.append(survey.visit(branch, hundred))
    progress = survey.report().progress
    expect progress.is_complete() == (survey.seen == 100)
    if survey.seen >= 49 { expect progress.out_of(100) >= 98 }
  }

  expect survey.report().exact_total() == 100
}
