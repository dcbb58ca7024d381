// Checks that depths above or below all the waiting branches cost no time, and prints the times.
import random
import ../treesize { Branch, Listing, Survey, root }
import ./timing { compare, cpu_time }

type Node = leaf | folder(leaves: Size) | chain(length: Size)

fn list(node: Node) -> Listing<Node> {
  match node {
    :leaf | :chain(1) => Listing { children: [] }
    :folder(leaves) => Listing { children: List.filled(leaves, Node.leaf) }
    :chain(length) => Listing { children: [:chain(length - 1)] }
  }
}

// Where the walk has been before it comes to a folder. The others are compared with the first.
type History = alone | after_a_chain | after_a_probed_chain | at_the_foot | between_chains

// Returns a survey in which only the folder waits, and the folder's branch.
fn History.lead_to(self, folder: Node, length: Size) -> (Survey<Node>, Branch) {
  var survey = Survey<Node>.new(:chain(length)), branch = root
  if self is :at_the_foot | :between_chains {
    for _ in 1..length { branch = survey.visit(branch, list)[0] }
  }

  var children = [folder].list()
  if self is not :alone | :at_the_foot { children.push(:chain(length)) }
  var stack = survey.visit(branch, _ => Listing { children })
  if self is :after_a_probed_chain {
    survey.probe_branch(stack[1], length, list, () => 0)
    survey.skip(stack.remove(1))
  }

  while stack.size > 1 and stack.pop() is some(link) { stack.append(survey.visit(link, list)) }

  (survey, stack[0])
}

// Walks a million leaves, with probes and a report after every 1,000.
fn time_leaves(history: History) -> Duration {
  var (survey, folder) = history.lead_to(:folder(1_000_000), 100_000)
  var rng = random.new(1), stack = [folder].list()
  start = cpu_time()
  while stack.pop() is some(branch) {
    stack.append(survey.visit(branch, list))
    if survey.seen % 1000 == 0 {
      survey.probe(50, list, () => rng.next())
      _ = survey.report()
    }
  }

  cpu_time() - start
}

type Call = visit | skip | probe | probe_branch | neediest | report

// Makes one kind of call for each of many small folders.
fn time_calls(call: Call, history: History) -> Duration {
  var (survey, parent) = history.lead_to(:leaf, 2000)
  var rng = random.new(1)
  folders = survey.visit(parent, _ => Listing { children: List.filled(50_000, Node.folder(2)) })

  // Until its depth has been explored, a folder would be the neediest without any search.
  survey.probe(2, list, () => 0)
  start = cpu_time()
  for folder in folders {
    match call {
      :visit => for leaf in survey.visit(folder, list) { _ = survey.visit(leaf, list) }
      :skip => survey.skip(folder)
      :probe => _ = survey.probe(2, list, () => rng.next())
      :probe_branch => _ = survey.probe_branch(folder, 2, list, () => rng.next())
      :neediest => if survey.neediest(rng.next()) is none { panic("no folder needs a probe") }
      :report => if survey.report().remaining == 0.0 { panic("the folders weigh nothing") }
    }
  }

  cpu_time() - start
}

fn main() {
  slow_calls = Call.all.filter(call => {
    not compare(call.name, History.all, 3, history => time_calls(call, history))
  })

  if not slow_calls.is_empty() { panic("finished depths slowed some calls") }
  if not compare("a million leaves", History.all, 3, time_leaves) {
    panic("finished depths slowed the walk")
  }
}
