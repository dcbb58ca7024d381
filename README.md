# treesize
A Stet package that estimates the size of a tree too large to list, and turns that into steady progress reports. It suits a folder scan or a search that may take hours, with no total known in advance.

It guesses by Knuth's method: a *probe* follows a random path down, and multiplies the numbers of children that it meets. As your walk goes on, exact counts replace the guesses. You run the walk, in any order, and supply the random numbers. The package does no input or output.

    stet add PATH_TO_THIS_FOLDER local/treesize

```stet
import local/treesize { Listing, Survey, root }
import random

// The tree: all the ways to climb a staircase, one to three steps at a time.
fn moves(steps_left: Int) -> Listing<Int> {
  Listing { children: [1, 2, 3].map(steps => steps_left - steps).filter(left => left >= 0) }
}

fn main() {
  var survey = Survey<Int>.new(22), rng = random.new(1)
  survey.probe(1000, moves, () => rng.next())

  var stack = [root].list()
  while stack.pop() is some(branch) {
    stack.append(survey.visit(branch, moves))
    if survey.seen % 100_000 == 0 or survey.is_done() {
      survey.probe(5000, moves, () => rng.next())
      report = survey.report()
      Console.print("{report.progress}, about {report.remaining.to_fixed(0)} nodes to go")
    }
  }
}
```

demo/main.stet scans a real folder, and skips what it can't read:

    stet build demo/main.stet -o tmp/demo && tmp/demo FOLDER

**Probes may list one node many times.** Every probe of a branch starts by listing its top node, and a budget counts each listing as 1, however long it takes. If that's costly, as for a folder of 100,000 files, give probes a `list` that remembers its answers, as the demo does. Let the visit list the node afresh, in case it has changed, and forget the answer then. A remembered listing still takes time for each child, so probe less often while a node with very many children waits.

## Adding another top
To take on another folder while a scan is under way, add it to the same survey as a *top*. You get a waiting branch for it, and reports then cover all the tops together.

```stet
fn main() {
  var survey = Survey<Int>.new(22), rng = random.new(1), stack = [root].list()
  while stack.pop() is some(branch) {
    stack.append(survey.visit(branch, moves))

    // Partway through, we're asked for a staircase of 20 steps as well.
    if survey.seen == 250_000 { stack.push(survey.add_top(20)) }

    if survey.seen % 100_000 == 0 or survey.is_done() {
      survey.probe(5000, moves, () => rng.next())
      report = survey.report()
      Console.print("{report.progress} of {report.total.to_fixed(0)} nodes")
    }
  }
}
```

- You can visit, skip, probe, hint and watch it like any other branch. Adding it lists nothing and counts nothing as seen, and the other branches keep their probes, hints and watches.
- It's at `root`'s depth, and is estimated as any branch there would be. So until you probe or hint it, it's taken to be like the other tops.
- It lies inside no other branch. No other top's hint or leftover stands for it, and a watch on another top doesn't wait for it.
- Equal nodes make separate branches, so a folder that you add twice counts twice.
- The bar never moves backward, so it waits while the walk catches up with the larger total.
- **Once a report has shown completion, it's too late.** `add_top` then fails with `:already_complete`, and the folder needs a new survey. It never fails while `is_done()` is false.

## Using the sizes from last time
If you walk much the same tree again, *watch* branches in one walk to learn their sizes, and give those to the next as *hints*. Here the first walk has to guess, and the second knows its total from the start.

```stet
// Walks the staircase with last time's sizes as hints, and returns the sizes for next time.
fn walk(known: Map<Int, Int>) -> Map<Int, Int> {
  var survey = Survey<Int>.new(22), rng = random.new(1), stack = [root].list()
  while stack.pop() is some(branch) {
    if branch.depth <= 2 {
      survey.watch(branch)
      if survey.node(branch) is some(node) and known.get(node) is some(size) {
        survey.hint(branch, size)
      }
    }

    if survey.seen % 100_000 == 0 {
      survey.probe(5000, moves, () => rng.next())
      report = survey.report()
      Console.print("{report.progress} of {report.total.to_fixed(0)} nodes")
    }

    stack.append(survey.visit(branch, moves))
  }

  Map.of(survey.collect(), finished => (finished.node, finished.weight))
}

fn main() {
  sizes = walk(Map())
  _ = walk(sizes)
}
```

**Hints are trusted.** No probe checks them, and they add nothing to the spread. So one that's too low brings the bar near its end early, and since the bar never moves backward, it waits there for the rest of the walk.

- A waiting branch with a hint counts as that size, top node included, whatever probes say.
- Once it's visited, its hint has a *leftover*. Each node that you visit takes its weight from the nearest hint at or above it, and each new hint takes its size from the nearest one above it. A skip takes nothing, and nothing is given back.
- While a leftover is above 0, it stands for all the unhinted waiting branches whose nearest hint that is, and counts once. When none of those waits, it counts for nothing.
- At 0 or less it's used up. Its branches are then estimated and probed as usual, and no outer hint stands for them. Hints inside it still count.
- A branch is *covered* if it has a hint, or a leftover stands for it. It's then never the neediest, is probed only by `probe_branch`, and isn't among the probed branches from which others are guessed. It keeps its probes, and passes them to its children.

## The calls
You describe your tree with a function, `list`, that turns a node into a `Listing { children, weight }`. Leave the weight out to count nodes, or give one to measure something else, such as bytes. Probes call `list` too, so give them a version that does no real work. It has to list the children in the same order, or what probes found is credited to the wrong ones. A branch is *waiting* from when the walk finds it, or you add it as a top, until the walk visits or skips it, and at first only `root` is.

| Call | What it does |
|-|-|
| `visit(branch, list)` | Counts a waiting branch's top node, and returns a branch for each child. |
| `skip(branch)` | Leaves a waiting branch out, as when a search prunes it. |
| `add_top(node)` | Adds another tree to the walk, and returns a waiting branch for it. |
| `probe(budget, list, random)` | Probes the uncovered branches in turn, listing at most `budget` nodes, and returns how many it listed. A probe that's cut short goes on in the next call. |
| `report()` | Returns what's `seen`, the estimated `remaining` and `total`, how much of what remains is `hinted`, the `spread` of the rest (a standard error), and the `progress`. Once the walk ends, its `exact_total()` is the total as an Int. |
| `neediest(random_number)` | Returns the uncovered waiting branch that most needs another probe: a large one, with few probes or probes that disagree. Always probing it can skew the estimate (see below). |
| `probe_branch(branch, budget, list, random)` | Probes a waiting branch that you choose. |
| `probe_results(branch)` | Returns the `count`, `mean` and `spread` (a standard deviation) of one branch's probes. |
| `hint(branch, size)` | Says what size you expect of a waiting branch, as a whole number from 0 up. |
| `watch(branch)` | Asks for a waiting branch's exact size. It's *finished* once it and all the branches found inside it are visited or skipped. Watching it again changes nothing. |
| `collect()` | Hands over the watched branches that have finished since the last call, in that order, inner before outer. Each is a `Finished { branch, node, weight }`, with the weight that you visited in it. |
| `node(branch)` | Returns a waiting branch's node. To list it elsewhere, as on a worker, follow up with `visit(branch, _ => listing)`. |
| `is_waiting(branch)`, `is_done()`, `seen` | Say where the walk is. |

Progress prints as `42.17%`. It has `is_complete()`, and `out_of(40)` says how many of a bar's 40 cells to fill. A bar needs at least one cell, or that call panics. If the estimate rises, progress waits for the walk. If it drops, progress catches up over the rest of the walk.

Visiting, skipping, probing, hinting or watching a branch that isn't waiting fails with `:not_waiting`. A second hint for a waiting branch fails with `:already_hinted`. Adding a top after a report has shown completion fails with `:already_complete`. A visit fails with `:too_heavy` if `seen` would overflow an Int. A failure of `list` passes through to you. It ends a call that probes, and that branch is then probed less often. Use a branch only with the survey that it came from, since another may take it for one of its own.

A random number's lowest bits choose the child, so they have to be random too. A float scaled up to a u64 won't do, and nor will a plain linear congruential generator.

## What to expect
- Probe before you start and as you go, listing about one node for every 10 or 20 that you visit. With no probes, a depth-first walk is estimated from the part already walked, but a breadth-first one has little to go on until its last level.
- `probe` gives every branch its turn, whatever sizes it finds, so that the estimate is fair. **If you always probe the `neediest` branch yourself, the estimate can be far too low, with a small spread.** A branch that looked large is then probed until its guess comes down, while one that looked small keeps its low guess. The same goes for any choice that follows `probe_results`.
- Make the first budget larger than the tree is deep. A probe that's cut short is lost when its branch is visited, so in a deep and narrow tree, small budgets may never reach a leaf.
- If you give the branches that you choose too small a budget for their longer probes to finish, only the short ones count. The estimate is then too low, and its spread may even be 0.
- Probes can miss a huge branch that hides among small ones, which is common in real folders. The estimate and its spread are then both too low, until a probe or the walk finds it. The bar runs ahead meanwhile, and may wait near its end for most of the walk.
- When you visit a branch, its first 256 probes pass to its children, and so does the first probe through any child that those missed. A find that's two or more levels down may still be lost, since the probes that its child inherits may all have gone another way.
- A branch with no probe is guessed from the uncovered probed ones at its depth. Those may not be typical if you choose them yourself, or if the walk isn't depth first and some nodes have far more children than others. The estimate can then be off by many times its spread.
- A walk that goes deep past dead ends can be hugely overestimated, since it looks like the start of a huge even tree. Follow a spine of 50 nodes that each have a leaf, and the 51 nodes that are left may be guessed at trillions. Probing the waiting branches mends it, so give `probe` enough budget to finish a probe at each depth where one waits.
- While an uncovered branch has no finished probe, the spread is at least the size that's guessed for it. **A small spread can still hide a huge branch,** since that guess may be far too low.
- An estimate that nothing at all is left has an infinite spread, even if it rests on hints of 0, unless probes have seen that it's so.
- Estimates are floats, so they reach 1e308, and beyond that are infinity. `seen` and `exact_total()` are exact Ints. `total` is a float, so if a walk ends on a count above 2^53 that no float holds, `total` is the next float up.
- Apart from your `list`, visiting a branch that has no probes takes 0.1 to 1 microsecond on average, and about 0.1 more for each child. A probed branch takes longer, the more probes it passes on and the more probed branches wait. With 256 probes, a visit takes 20 to 40 microseconds on a chain, and about 200 among 10,000 such branches. Among a million probed leaves, it takes about 5.
- A report, or choosing where to probe, takes time in proportion to the number of depths from the shallowest waiting branch to the deepest. Depths above or below those cost no time, unless a probe goes into them. An added top waits at depth 0, so until it's finished, those calls may cross every depth down to the other tops' branches. Memory grows with the greatest depth reached and the most branches that wait at once, each of which keeps at most 256 probes and one more for each of its children.
- On average, no call slows with the number of hints and watches, or with how deeply they nest. A walk that hints and watches every branch takes about three or four times as long, apart from your `list`. A hinted or watched branch takes memory until it's finished and, if watched, collected.

## What's proved
These hold for any sequence of calls, even if listings fail. They don't rule out a panic, and none says that an estimate, or the progress before the end, is near the truth. The proofs are checked for nodes of type Int (proofs/calls.stet), except where a line says otherwise.

**Counting**
- `seen` is the sum of the visited nodes' weights, under all the tops together. No branch is counted twice, and probes and hints count nothing, however wrong they are.
- Every child of a visited node waits until it's visited or skipped, and then never waits again. The walk is done just when no branch waits.
- Visiting or skipping a branch leaves the other branches' nodes, and their cut-short probes, as they were. A visit that fails changes nothing.
- `exact_total()` is none until the walk is done, and is then `seen`.
- While `seen` is below 2^53, `total` is `seen` plus `remaining`, added as floats, and ends as exactly `seen`. From there up, it differs from that sum only if the sum would be below `seen`.

**Progress**
- Progress never moves backward, and is complete just when the walk is done. Only then does `out_of` fill a bar.
- Its text shows exactly that progress, and is `100.00%` just when the walk is done.

**Probes**
- A probe lists only nodes inside a waiting branch, which for `probe_branch` is the one that you chose. It never lists a node that you've visited, or enters a branch that you've finished or skipped, even if the tree changes. This is proved for nodes that are paths from a top (proofs/finished.stet).
- A call that probes never calls `list` more often than its budget, and returns the true number of calls.

**Hints and watches**
- A hint is accepted just when its branch is waiting and has no hint, and a watch just when its branch is waiting. A refusal changes nothing.
- Watching and collecting change nothing that an estimate uses.
- No watched branch is handed over twice, or before you've visited or skipped its top node. That it's handed over just when all of it is finished, and with the right weight, is only tested.

**Added tops**
- A top is accepted while any branch waits, and refused once a report has shown completion. A refusal changes nothing. That it's still accepted in between, when the walk is done but no report has said so, is only tested.
- An accepted top waits as a new branch at `root`'s depth, with your node. Adding it counts nothing, and changes no other branch's node, and no hint, leftover, watch or cut-short probe. That the other branches keep their finished probes is only tested.

**Proved in part**

These rules are proved only of the inner parts that hold the probes, hints and watches, one call at a time. That the survey uses those parts rightly, so that the rules hold for your calls and reports, is only tested.
- A branch keeps at most 256 probes, and one more for each child that its latest probe saw. While its number of children stays the same, it keeps a probe through each child that a finished probe went through (estimator/kept_trails.stet).
- A hint, a visit or a skip under one top changes no leftover or unfinished watch under another (estimator/proofs/hints_apart.stet and estimator/proofs/watches_apart.stet).
- Right hints stay right: every waiting branch stays covered, and the hints and leftovers add up to exactly the weight that you haven't visited. For that, you have to hint each top as soon as you have it, give no wrong hint, skip nothing and have no node that weighs 0 (estimator/proofs/right_hints.stet).

## What's checked on every call
If one of these checks failed, the call would panic.
- No estimate is negative or NaN. From that, it's proved that the total is never below `seen`, at any size and with no rounding in the comparison.
- The neediest branch is a waiting one, and so is each that `probe` chooses.

## What's only tested
- The estimates, the spread and the choice of the neediest branch, against hand-worked cases, searches of known size, and a plain estimator on generated walks (tests/plain_estimator.tests). That includes what wrong hints and used-up leftovers count for, and that a covered branch is never the neediest and gets none of `probe`'s budget. Some of those walks add tops as they go.
- That each top has the leftovers and watched weights that it would have in a survey of its own, on generated walks (tests/tops.tests).
- When watched branches are handed over, in what order and with what weight, against a plain record of generated walks (tests/watching.tests).
- That rounding a total up takes just one step, to the next float.
- That probes spend their whole budget unless a listing fails or there's nothing left to learn, and that a branch whose listings fail doesn't keep the others from their turn.
- That the spread is at least the size that's guessed for any uncovered branch with no finished probe.
- All of the rules together, on generated walks in which listings fail and the tree changes (tests/model.tests).
- That progress moves before the end, but never on a mere guess that nothing is left.
- That `probe`'s estimates average out to the true size, with a spread that matches their error, where many branches of one shape wait at up to 50 depths (tests/fairness.tests). Also how it shares its probes among the depths (tests/turns.tests).
- That progress keeps close to the truth, on the queens' search and on a thousand branches of one shape. Nothing tests that, or the spread, on a very uneven tree.
- That the demo reads no folder more than twice, and that its probes add little to its time on a folder of 100,000 files (test/demo.py).
- Which probes each child inherits from a visit.
- That a depth gives its memory back as the walk empties it. test/memory.stet holds a walk of 20 million nodes to a peak of under 400 MB, and likewise one of 12 million with a hint and a watch at each depth.
- That depths above or below all the waiting branches cost no time (test/finished_depths.stet), and that passing over them changes no estimate.
- Trees that are a million nodes wide or 100,000 deep (test/large.stet).
- That hinting and watching all of 1,100,000 branches, nested 100,000 deep, makes a walk at most ten times as slow, and that other calls don't slow beside many hints and watches (test/hints_and_watches.stet).
- That a million leaves take at most three times as long as tops as they do as children, and that adding and finishing tops doesn't slow with the depth of the other branches (test/tops.stet).
