// Checks that the probes that the package places give a fair estimate, and a spread to match.
import random
import treesize { Listing, Report, Survey, root }
import ./trees { waiting_at_depths }

// A project holds some leaves, and then a folder of more. A group holds some projects, and then
// perhaps a group of more.
type Node = leaf | folder(Size) | project(leaves: Size, in_folder: Size) | group(Size, more: Size)

const project: Node = :project(1, 100)

fn list(node: Node) -> Listing<Node> {
  children: List<Node> = match node {
    :leaf => []
    :folder(leaves) => List.filled(leaves, Node.leaf)
    :project(leaves, in_folder) => List.filled(leaves, Node.leaf) + [Node.folder(in_folder)]
    :group(count, 0) => List.filled(count, project)
    :group(count, more) => List.filled(count, project) + [Node.group(more, 0)]
  }

  Listing { children }
}

// Probes a copy of a survey once for each seed from 1 up, and returns the reports.
fn reports_after_probing(survey: Survey<Node>, budget: Size, seeds: Size) -> List<Report> {
  List.filled_by(seeds, at => {
    var probed = copy survey, rng = random.new(at + 1)
    probed.probe(budget, list, () => rng.next())
    probed.report()
  })
}

fn mean_total(reports: [Report]) -> F64 { reports.sum(it => it.total) / F64(reports.size) }

fn expect_fair(survey: Survey<Node>, budget: Size, truth: F64) {
  reports = reports_after_probing(survey, budget, 100)
  expect mean_total(reports).is_near(truth, 0.03 * truth)
  expect reports.count(it => (it.total - truth).abs() > 3.0 * it.spread) <= 5
}

test "a thousand projects are estimated fairly, whatever the budget" {
  set_time_limit(120s)
  var survey = Survey<Node>.new(:group(1000, 0))
  _ = survey.visit(root, list)
  expect_fair(survey, each(500, 2500, 5000, 10_000, 20_000, 100_000), 103_001.0)
}

test "so are projects in which few probes find the folder" {
  var survey = Survey<Node>.new(:leaf)
  _ = survey.visit(root, _ => Listing { children: List.filled(1000, Node.project(19, 1000)) })
  expect_fair(survey, 10_000, 1_021_001.0)
}

test "so are projects that wait at two depths" {
  var survey = Survey<Node>.new(:group(500, 500))
  _ = survey.visit(survey.visit(root, list)[500], list)
  expect_fair(survey, 10_000, 103_002.0)
}

fn report_halfway(seed: Int) -> Report {
  var survey = Survey<Node>.new(:group(1000, 0)), rng = random.new(seed), stack = [root].list()
  survey.probe(1000, list, () => rng.next())
  while stack.pop() is some(branch) {
    stack.append(survey.visit(branch, list))
    if survey.seen % 100 != 0 { continue }

    survey.probe(10, list, () => rng.next())
    report = survey.report()
    if report.seen == 51_500 { return report }
  }

  panic("the walk ended too soon")
}

test "halfway through a walk of the projects, the total is fair and the bar is near its middle" {
  set_time_limit(120s)
  reports = List.filled_by(20, at => report_halfway(at + 1))
  expect mean_total(reports).is_near(103_001.0, 0.02 * 103_001.0)
  expect reports.all(it => 4500 <= it.progress.hundredths <= 5500)
}

type Leaves = Int where 1 <= it <= 4
type FolderSize = Int where 2 <= it <= 40
type Depths = Int where 1 <= it <= 50
type Crowd = Int where 0 <= it <= 300
type Probes = Int where 300 <= it <= 900

// Projects wait at each of some depths, and one of those has a crowd of them as well.
data Layout { depths: Depths, at_each: Leaves, crowd: Crowd, crowded_depth: u8 }

fn Layout.survey(self, shape: Node) -> Survey<Node> {
  var counts = List<Int>.filled(@depths, @at_each)
  counts[Int(@crowded_depth) % @depths] += @crowd
  waiting_at_depths(counts, shape).0
}

fn true_size(node: Node) -> Int { 1 + list(node).children.sum(child => true_size(child)) }

test "branches of any one shape are estimated fairly, at whatever depths they wait" (
  leaves: Leaves,
  in_folder: FolderSize,
  layout: Layout,
  probes: Probes,
) {
  set_time_limit(120s)
  shape = Node.project(leaves, in_folder)
  survey = layout.survey(shape)
  truth = F64(survey.seen + (layout.depths * layout.at_each + layout.crowd) * true_size(shape))

  // No probe of a project lists more than three nodes.
  reports = reports_after_probing(survey, 3 * probes, 50)
  error = (reports.sum(it => (it.total - truth).powi(2)) / 50.0).sqrt()
  spread = (reports.sum(it => it.spread.powi(2)) / 50.0).sqrt()

  // Chance moves the mean of 50 totals by a seventh of one's error, and that error by a tenth.
  // Each may be five times that far out.
  expect mean_total(reports).is_near(truth, 5.0 * spread / 7.0)
  expect 0.5 < error / spread < 1.5
}
