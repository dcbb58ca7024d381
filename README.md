# treesize
This Stet package estimates the size of a tree that's too large to list, and turns that into steady progress reports. It suits a folder scan or a search that may take hours, with no total known in advance.

It guesses by Knuth's method: a *probe* follows a random path down, and multiplies the numbers of children that it meets. As your walk goes on, exact counts replace the guesses. You run the walk, in any order, and supply the random numbers. The package does no input or output.

## A first walk
Add the package to your project with `stet add PATH_TO_THIS_FOLDER local/treesize`. Then put this in src/main.stet, and run it with `stet run`.

```stet
import local/treesize { Listing, Survey, root }
import random

// The tree: all the ways to climb a staircase, one to three steps at a time.
fn moves(steps_left: Int) -> Listing<Int> {
  Listing { children: [1, 2, 3].map(steps => steps_left - steps).filter(left => left >= 0) }
}

fn main() {
  var survey = Survey<Int>.new(22), rng = random.new(1)
  survey.probe(1000, moves, () => rng.next())

  var stack = [root].list()
  while stack.pop() is some(branch) {
    stack.append(survey.visit(branch, moves))
    if survey.seen % 100_000 == 0 or survey.is_done() {
      survey.probe(5000, moves, () => rng.next())
      report = survey.report()
      Console.print("{report.progress}, about {report.remaining.to_fixed(0)} nodes to go")
    }
  }
}
```

It prints:

```text
13.08%, about 664493 nodes to go
20.60%, about 770975 nodes to go
31.61%, about 621329 nodes to go
44.53%, about 429289 nodes to go
51.48%, about 471252 nodes to go
63.69%, about 297428 nodes to go
76.83%, about 176238 nodes to go
88.72%, about 94815 nodes to go
99.98%, about 137 nodes to go
100.00%, about 0 nodes to go
```

The demo scans a real folder, and skips what it can't read. Run it from this folder:

    stet build demo/main.stet -o tmp/demo && tmp/demo FOLDER

## The calls
You describe your tree with a function, `list`, that turns a node into a `Listing { children, weight }`. Leave the weight out to count nodes, or give one to measure something else, such as bytes.

A *top* is a node that starts a tree, and a *branch* is any node with all that's below it. `Survey.new(top)` begins a walk, and `root` is that top's branch. A branch is *waiting* from when the walk finds it until you visit or skip it.

| Call | What it does |
|-|-|
| `visit(branch, list)` | Counts a waiting branch's first node, and returns a branch for each child. |
| `skip(branch)` | Leaves a waiting branch out, as when a search prunes it. |
| `probe(budget, list, random)` | Probes the waiting branches in turn, listing at most `budget` nodes, and returns how many it listed. A probe that's cut short goes on in the next call. |
| `report()` | Returns what's `seen`, the estimated `remaining` and `total`, how much of what remains is `hinted`, the `spread` of the rest (a standard error), and the `progress`. Once the walk ends, its `exact_total()` is the total as an Int. |
| `neediest(random_number)` | Returns the waiting branch that most needs another probe: a large one, with few probes or probes that disagree. |
| `probe_branch(branch, budget, list, random)` | Probes a waiting branch that you choose. |
| `probe_results(branch)` | Returns the `count`, `mean` and `spread` (a standard deviation) of one branch's probes. |
| `node(branch)` | Returns a waiting branch's node. To list it elsewhere, as on a worker, follow up with `visit(branch, _ => listing)`. |
| `is_waiting(branch)`, `is_done()`, `seen` | Say where the walk is. |
| `add_top(node)` | Adds another tree to the walk, and returns a waiting branch for it. |
| `hint(branch, size)` | Says what size you expect of a waiting branch, as a whole number from 0 up. |
| `watch(branch)` | Asks for a waiting branch's exact size. Watching it again changes nothing. |
| `collect()` | Hands over the watched branches that have finished since the last call, in that order, inner before outer. Each is a `Finished { branch, node, weight }`. |

Progress prints as `42.17%`, and has `is_complete()`. Its `out_of(40)` says how many of a bar's 40 cells to fill, and panics if there isn't at least one. If the estimate rises, progress waits for the walk, and if it drops, progress catches up over the rest of the walk.

Visiting, skipping, probing, hinting or watching a branch that isn't waiting fails with `:not_waiting`. A second hint for a waiting branch fails with `:already_hinted`, and a visit fails with `:too_heavy` if `seen` would overflow an Int. A failure of `list` passes through to you. It ends a call that probes, and that branch is then probed less often.

## What to expect
### Advice
- **Probe before the first report,** which can otherwise use up most of the bar. Then list about one node for every 10 or 20 that you visit. With no probes, a depth-first walk is estimated from the part already walked, but a breadth-first one has little to go on until its last level.
- Make the first budget larger than the tree is deep, since a probe that's cut short is lost when its branch is visited. If you give the branches that you choose so little that only their short probes finish, the estimate is too low, and its spread may even be 0.
- Let `probe` choose the branches. **If you always probe the `neediest`, or choose by `probe_results`, the estimate can be far too low, with a small spread.** High guesses are then corrected, while low ones stand.
- Give probes a `list` that does no real work, but lists the children in the same order as the walk's.
- Probes may list one node many times, and a budget counts each listing as 1. If that's costly, have their `list` remember its answers until the visit, as the demo does. That still takes time for each child, so probe less often while a very wide node waits.
- Supply random numbers whose lowest bits are random too. A float scaled up to a u64 won't do, and nor will a plain linear congruential generator.
- Use a branch only with the survey that it came from, since another may take it for one of its own.

### Limits
- On uneven trees, a depth-first bar is usually ahead. On three real folders, it was off by 9 to 23 points on average.
- **A small spread can hide a huge branch,** which probes can miss among small ones. The estimate is then too low, and the bar may wait near its end for most of the walk.
- A visited branch passes its first 256 probes to its children, and the first probe through any child that those missed. So a find that's two or more levels down may be lost.
- A branch with no probe is guessed from the probed ones at its depth, and the spread is at least that guess. If you chose those yourself, or the walk isn't depth first and some nodes have far more children than others, the estimate can be off by many times its spread.
- A breadth-first walk's spread can be too small even if no node has many children. On the staircase, the total runs about 3% low, and about a third of the reports are over three spreads out.
- A walk that goes deep past dead ends can be hugely overestimated. After a spine of 50 nodes that each have a leaf, the 51 nodes that are left may be guessed at trillions. To mend that, give `probe` enough budget to finish a probe at each depth where a branch waits.
- An estimate that nothing at all is left has an infinite spread, even if it rests on hints of 0, unless probes have seen that it's so.
- Estimates are floats, so beyond 1e308 they're infinity. If a walk ends on a count above 2^53 that no float holds, `total` is the next float up, but `seen` and `exact_total()` are exact.

### Time and memory
These times leave out your `list`.
- Visiting a branch with no probes takes 0.1 to 1 microsecond on average, and about 0.1 more for each child. With 256 probes, it takes 20 to 40 on a chain, and about 200 among 10,000 such branches. Among a million probed leaves, it takes about 5.
- A report, or choosing where to probe, takes time for each depth from the shallowest waiting branch to the deepest. An added top waits at depth 0, so it can slow those calls in a very deep walk. Adding, visiting or skipping a top takes no longer there, on average.
- On average, no call slows with the number of hints and watches, or with how deeply they nest. Hinting and watching every branch makes a walk about three or four times as slow.
- Memory grows with the greatest depth reached, and with the most branches that wait at once and their probes. A hinted or watched branch takes memory until it's finished and, if watched, collected.

## Adding another top
To take on another folder while a scan is under way, add it to the same survey. Reports then cover all the tops together.

```stet
import local/treesize { Listing, Survey, root }
import random

fn moves(steps_left: Int) -> Listing<Int> {
  Listing { children: [1, 2, 3].map(steps => steps_left - steps).filter(left => left >= 0) }
}

fn main() {
  var survey = Survey<Int>.new(22), rng = random.new(1), stack = [root].list()
  survey.probe(1000, moves, () => rng.next())
  while stack.pop() is some(branch) {
    stack.append(survey.visit(branch, moves))

    // Partway through, we're asked for a staircase of 20 steps as well.
    if survey.seen == 250_000 {
      top = survey.add_top(20)
      survey.probe_branch(top, 1000, moves, () => rng.next())
      stack.push(top)
    }

    if survey.seen % 100_000 == 0 or survey.is_done() {
      survey.probe(5000, moves, () => rng.next())
      report = survey.report()
      Console.print("{report.progress} of {report.total.to_fixed(0)} nodes")
    }
  }
}
```

- An added top is a branch like any other, at `root`'s depth. **Probe or hint it before the next report,** since it's guessed to be like the other tops, which can be far off.
- It lies inside no other branch, so no other top's hint or watch includes it. A folder that you add twice counts twice.
- The bar never moves backward, so it waits while the walk catches up with the larger total.
- Once a report has shown completion, `add_top` fails with `:already_complete`, and you need a new survey.

## Using the sizes from last time
If you walk much the same tree again, *watch* branches in one walk to learn their sizes, and give those to the next as *hints*. A watched branch is *finished* once it and all the branches found inside it are visited or skipped. Here the first walk has to guess, and the second knows its total from the start.

```stet
import local/treesize { Listing, Survey, root }
import random

fn moves(steps_left: Int) -> Listing<Int> {
  Listing { children: [1, 2, 3].map(steps => steps_left - steps).filter(left => left >= 0) }
}

// Walks the staircase with last time's sizes as hints, and returns the sizes for next time.
fn walk(known: Map<Int, Int>) -> Map<Int, Int> {
  var survey = Survey<Int>.new(22), rng = random.new(1), stack = [root].list()
  while stack.pop() is some(branch) {
    if branch.depth <= 2 {
      survey.watch(branch)
      if survey.node(branch) is some(node) and known.get(node) is some(size) {
        survey.hint(branch, size)
      }
    }

    if survey.seen % 100_000 == 0 {
      survey.probe(5000, moves, () => rng.next())
      report = survey.report()
      Console.print("{report.progress} of {report.total.to_fixed(0)} nodes")
    }

    stack.append(survey.visit(branch, moves))
  }

  Map.of(survey.collect(), finished => (finished.node, finished.weight))
}

fn main() {
  sizes = walk(Map())
  _ = walk(sizes)
}
```

- A waiting branch with a hint counts as that size, first node included, whatever probes say.
- Once it's visited, its hint has a *leftover*. Each node that you visit takes its weight from the nearest hint at or above it, and each new hint takes its size from the nearest one above it. A skip takes nothing, and nothing is given back.
- A leftover above 0 counts once for all the unhinted waiting branches whose nearest hint that is, or for nothing if there are none.
- At 0 or less it's used up. Its branches are then estimated and probed as usual, and no outer hint stands for them. Hints inside it still count.
- A branch is *covered* if it has a hint, or a leftover stands for it. It's then never the neediest, is probed only by `probe_branch`, adds nothing to the spread, and isn't among the probed branches from which others are guessed. It keeps its probes, and passes them to its children.

**Hints are trusted.** One that's too low brings the bar near its end early, where it waits for the rest of the walk. So hinting only the top of a folder that has grown can be worse than giving no hints. In a scan by bytes, even right hints can double the total for a while, unless the empty folders are hinted too.

## What's proved
These hold for any sequence of calls, even if listings fail. They don't rule out a panic, and none says that an estimate, or the progress before the end, is near the truth. They're proved for nodes of type Int, except where a line says otherwise. The claims are beside the code, and in proofs/ and estimator/proofs/.

- `seen` is the sum of the visited nodes' weights, under all the tops. No branch is counted twice, and probes and hints count nothing.
- Every child of a visited node waits until it's visited or skipped, and then never waits again. The walk is done just when no branch waits.
- Visiting or skipping a branch leaves the other branches' nodes and cut-short probes as they were. A visit that fails changes nothing, and nor does a refused skip, hint, watch or top.
- `exact_total()` is none until the walk is done, and is then `seen`. `total` is `seen` plus `remaining`, added as floats, unless that sum would be below `seen`. Below 2^53, it ends as exactly `seen`.
- Progress never moves backward, and is complete just when the walk is done. Only then does `out_of` fill a bar, or its text read `100.00%`. The text shows exactly the progress.
- A probe lists only nodes inside a waiting branch, which for `probe_branch` is the one that you chose. It never lists a visited node, or enters a finished or skipped branch, even if the tree changes. This is proved for nodes that are paths from a top.
- A call that probes never calls `list` more often than its budget, and returns the true number of calls.
- A hint is accepted just when its branch is waiting and has no hint, and a watch just when its branch is waiting. Watching and collecting change nothing that an estimate uses.
- No watched branch is handed over twice, or before you've visited or skipped its first node.
- A top is accepted while any branch waits, and refused once a report has shown completion. It waits as a new branch at `root`'s depth, with your node. Adding it counts nothing, and changes no other branch's node, and no hint, leftover, watch or cut-short probe.

The next three are proved only of the inner parts that hold the probes, hints and watches, one call at a time. That the survey uses those parts rightly is only tested.
- A branch keeps at most 256 probes, and one more for each child that its latest probe saw. While its number of children stays the same, it keeps a probe through each child that a finished probe went through.
- A hint, a visit or a skip under one top changes no leftover or unfinished watch under another.
- Right hints stay right: every waiting branch stays covered, and the hints and leftovers add up to exactly the weight that you haven't visited. For that, you have to hint each top as soon as you have it, give no wrong hint, skip nothing and have no node that weighs 0.

Two rules are checked on every call, which would panic if one were broken.
- No estimate is negative or NaN. From that, it's proved that the total is never below `seen`.
- The neediest branch is a waiting one, and so is each that `probe` chooses.

## What's only tested
- The estimates, the spread, the neediest branch, the probes that children inherit and what hints count for are compared with hand-worked cases, and with a plain estimator on generated walks.
- Where many branches of one shape wait at up to 50 depths, `probe`'s estimates average out to the true size, with a spread that matches their error.
- `probe` shares its turns among the depths, gives none to a covered branch, and isn't held up by one whose listings fail. It spends its whole budget unless a listing fails or there's nothing left to learn.
- Progress moves before the end, but never on a mere guess that nothing is left. It keeps close to the truth on the queens' search, and on a thousand branches of one shape. Nothing tests that, or the spread, on a very uneven tree.
- A watched branch is handed over just when all of it is finished, in the right order and with the weight that you visited in it.
- A top is accepted when the walk is done but no report has said so. Adding one leaves the other branches' finished probes alone, and each has the leftovers and watched weights that it would have in a survey of its own.
- Rounding a total up takes just one step, to the next float.
- The rules hold together on generated walks in which listings fail and the tree changes.
- The scripts in test/ walk trees that are a million nodes wide or 100,000 deep, and hold a walk of 20 million nodes to under 400 MB. They check that finished depths, hints, watches and added tops cost little time, and that this page's examples run.
- The demo reads no folder more than twice, follows no link inside the folder, and is hardly slowed by its probes.

To check all of this, run `stet prove --thorough`, and then `stet test --thorough --scripts`.
