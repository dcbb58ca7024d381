// Counts everything below a folder, and reports its progress as it goes.
import io
import random
import ../treesize { Listing, Report, Survey, root }

// After a first look, probes add one listing to every ten of the walk's.
const first_budget = 200
const folders_per_report = 100
const budget_per_report = 10

// Copying this many paths takes less time than reading one entry from the disk.
const copies_per_entry = 100

// Only folders are nodes, so that a probe doesn't end at the first file that it meets. Each weighs
// as much as it has entries.
fn list_folder(folder: Path) -> Listing<Path> {
  entries = io.list(folder)
  var children = List<Path>()
  for entry in entries {
    if entry.stat.kind is :folder { children.push("{folder}/{entry.name}") }
  }

  Listing { children, weight: entries.size }
}

// What probes have found in the folders that the walk has yet to visit. Each probe of a branch
// lists its first folder, which may be far too large to read every time.
type Peeks { listings: Map<Text, Listing<Path>> = Map(), copied_paths: Int = 0 }

// Probes have to see the tree that the walk will, in which an unreadable folder counts for nothing.
fn Peeks.peek(edit self, folder: Path) -> Listing<Path> {
  listing = copy @listings.get_or_insert_by(folder.display(), () => {
    list_folder(folder) catch _ { Listing { children: [], weight: 0 } }
  })

  @copied_paths += listing.children.size
  listing
}

// Even a remembered listing takes time for each subfolder, so probes pause if they outrun the walk.
fn Peeks.can_afford_more(self, entries_seen: Int) -> Bool {
  @copied_paths / copies_per_entry <= entries_seen
}

// The walk reads a folder afresh, since it may have changed. No probe will ask for it again.
fn Peeks.visit(edit self, folder: Path) -> Listing<Path> {
  @listings.swap_remove(folder.display())
  list_folder(folder)
}

fn show(report: Report) {
  estimate = "{report.remaining.to_fixed(0)} ± {report.spread.to_fixed(0)}"
  Console.print("{report.progress}: {report.seen} entries seen, {estimate} to go")
}

// Returns whether every folder could be read.
fn scan(top: Path) -> Bool {
  var survey = Survey<Path>.new(top), rng = random.new(1), peeks = Peeks {}
  survey.probe(first_budget, folder => peeks.peek(folder), () => rng.next())

  var stack = [root].list(), folders = 0, is_whole = true
  while stack.pop() is some(branch) {
    subfolders = survey.visit(branch, folder => peeks.visit(folder)) catch io.Error(failure) {
      Log.line("skipped {failure}")
      survey.skip(branch)
      is_whole = false
      continue
    }

    stack.append(subfolders)
    folders += 1
    if folders % folders_per_report == 0 {
      if peeks.can_afford_more(survey.seen) {
        survey.probe(budget_per_report, folder => peeks.peek(folder), () => rng.next())
      }

      show(survey.report())
    }
  }

  show(survey.report())
  is_whole
}

fn main() -> u8 {
  [folder] = Env.args() else {
    Log.line("usage: demo FOLDER")
    return 2
  }

  if scan("{folder}") { 0 } else { 1 }
}
