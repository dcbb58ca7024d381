import treesize { Listing, Refusal, Report, Survey, root }
import ./trees { binary, full, hundred, opened, outlook, visit_top }

test "a hinted branch counts as its hint, keeps its probes, and isn't used to guess others" {
  var survey = Survey<Text>.new("top")
  (_, b, c) = visit_top(edit survey)
  for branch in [b, c] { survey.probe_branch(branch, 2, hundred, () => 0) }
  expect survey.report().remaining == 147.0 and survey.report().hinted == 0.0

  survey.hint(c, 40)
  expect survey.report().remaining == 46.0 and survey.report().hinted == 40.0
  expect survey.probe_results(c)?.mean == 95.0

  before = survey.report()
  expect survey.hint(c, each(40, 41)) fails :already_hinted
  expect survey.hint(root, 100) fails :not_waiting
  expect survey.watch(root) fails :not_waiting
  expect survey.report() == before
  expect "{Refusal.already_hinted}" == "that branch already has a hint"
}

test "huge hints leave no rounding error behind" {
  var (survey, leaves) = opened([0, 0, 0, 0, 0])
  for at, size in [1 << 62, 1 << 62, 1 << 62, 5, 0] { survey.hint(leaves[at], size) }
  expect survey.report().remaining == 3.0 * F64(1 << 62)

  for leaf in leaves[..3] { survey.skip(leaf) }
  expect outlook(edit survey) == (5.0, 5.0, 0.0)

  _ = survey.visit(leaves[3], binary)
  expect outlook(edit survey) == (0.0, 0.0, F64.infinity())
  expect not survey.report().progress.is_complete() and survey.seen == 2
}

test "a hinted branch that has been passed is refused as not waiting" {
  var survey = Survey<Int>.new(1)
  survey.hint(root, 3)
  if each(true, false) { survey.skip(root) } else { _ = survey.visit(root, binary) }
  expect survey.hint(root, 3) fails :not_waiting
}

test "a hinted branch is probed only if it's chosen, and passes those probes to its children" {
  var survey = Survey<Int>.new(3)
  survey.hint(root, 1)
  expect survey.neediest(0) is none and survey.probe(50, binary, () => 0) == 0
  expect survey.probe_branch(root, 8, binary, () => 1) == 8
  expect survey.probe_results(root)?.count == 2 and outlook(edit survey) == (1.0, 1.0, 0.0)

  found = survey.visit(root, binary)
  expect survey.probe_results(found[0]) is none and survey.probe_results(found[1])?.count == 2
  expect survey.report().remaining == 14.0 and survey.report().hinted == 0.0
}

test "a hint of 0 is certain only if a probe has seen the whole branch and found nothing" {
  (weight, spread) = each((0, 0.0), (1, F64.infinity()))
  is_probed_first = each(true, false)
  var survey = Survey<Int>.new(2)
  if not is_probed_first { survey.hint(root, 0) }
  survey.probe_branch(root, 3, height => Listing { ..full(height, 1), weight }, () => 0)
  if is_probed_first { survey.hint(root, 0) }
  expect outlook(edit survey) == (0.0, 0.0, spread)
}

test "a guess of nothing beside a hint isn't an estimate that nothing at all is left" {
  (size, spread) = each((7, 0.0), (0, F64.infinity()))
  var (survey, found) = opened([0, 0, 0])
  survey.skip(found[0])
  survey.hint(found[1], size)
  expect outlook(edit survey) == (F64(size), F64(size), spread)
}

test "a probe that was cut short gets no more budget once its branch has a hint, but is kept" {
  is_hinted_first = each(true, false)
  var (survey, found) = opened([3, 0])
  if is_hinted_first { survey.hint(found[0], 15) }
  survey.probe_branch(found[0], 3, binary, () => 0)
  if not is_hinted_first { survey.hint(found[0], 15) }

  // The other branch is a leaf, which one listing settles.
  expect survey.probe(50, binary, () => 0) == 1 and survey.probe_results(found[0]) is none
  survey.probe_branch(found[0], 1, binary, () => 0)
  expect survey.probe_results(found[0])?.mean == 15.0
}
