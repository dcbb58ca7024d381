// Laws about the caller's own closures, and about several calls in a row. This file is only here
// for its proofs, and the package's users can't import it.
import ../display/progress { hundredths_in }
import ../treesize { Branch, Budget, Finished, Listing, Report, Survey, Weight }

// Anything that a caller can do to a survey. Throughout, a listing that's none is one that fails.
pub type Call =
  | visit(Branch, Listing<Int>?)
  | skip(Branch)
  | probe(Budget)
  | probe_branch(Branch, Budget)
  | report
  | hint(Branch, Weight)
  | watch(Branch)
  | collect
  | add_top(Int)

data Unreadable {}

fn listed(take listing: Listing<Int>?) -> Listing<Int> { listing else fail Unreadable {} }

// Makes a call, and returns the weight of the node that it visited, or 0.
fn make(
  edit survey: Survey<Int>,
  call: Call,
  list: fn(Int) -> Listing<Int>?,
  random: fn() -> u64,
) -> Int {
  claim survey.seen == old survey.seen + result
  claim survey.last_shown() >= (old survey).last_shown()
  claim every branch: Branch {
    if (old survey).has_passed(branch) { survey.has_passed(branch) }
  }

  claim every branch: Branch {
    if (old survey).has_passed(branch) and survey.is_watched(branch) {
      (old survey).is_watched(branch)
    }
  }

  match call {
    :visit(branch, listing) => {
      _ = survey.visit(branch, _ => listed(listing)) catch _ { return 0 }
      return listing?.weight else 0
    }
    :skip(branch) => survey.skip(branch) catch _ {}
    :probe(budget) => _ = survey.probe(budget, node => listed(list(node)), random) catch _ { 0 }
    :probe_branch(branch, budget) => {
      _ = survey.probe_branch(branch, budget, node => listed(list(node)), random) catch _ { 0 }
    }
    :report => _ = survey.report()
    :hint(branch, size) => survey.hint(branch, size) catch _ {}
    :watch(branch) => survey.watch(branch) catch _ {}
    :collect => _ = survey.collect()
    :add_top(top) => _ = survey.add_top(top) catch _ { return 0 }
  }

  0
}

// Whatever happens between two reports, progress doesn't move backward.
pub fn report_twice(
  edit survey: Survey<Int>,
  calls: [Call],
  list: fn(Int) -> Listing<Int>?,
  random: fn() -> u64,
) -> (Report, Report) {
  claim result.1.progress.hundredths >= result.0.progress.hundredths

  first = survey.report()
  for call in calls { _ = make(edit survey, call, list, random) }

  (first, survey.report())
}

// The same goes for the printed text, which is "100.00%" just when the walk is done.
pub fn print_twice(
  edit survey: Survey<Int>,
  calls: [Call],
  list: fn(Int) -> Listing<Int>?,
  random: fn() -> u64,
) -> (Text, Text) {
  claim hundredths_in(result.0) is some(first)
    and hundredths_in(result.1) is some(second)
    and first <= second <= 10_000
  claim (result.1 == "100.00%") == survey.is_done()

  (first, second) = report_twice(edit survey, calls, list, random)
  ("{first.progress}", "{second.progress}")
}

// The total is never below the caller's own count, and equals it once progress is complete. They're
// compared as whole numbers, since turning a large count into a float would round it.
pub fn count_alongside(
  top: Int,
  calls: [Call],
  list: fn(Int) -> Listing<Int>?,
  random: fn() -> u64,
) -> (Report, Int) {
  claim result.0.seen == result.1 and result.0.total.to_int_clamped() >= result.1
  claim if result.0.progress.is_complete() { result.0.exact_total() == result.1 }
  claim if result.0.progress.is_complete() and result.1 < 1 << 53 {
    result.0.total == F64(result.1) and result.0.total.to_int() == result.1
  }

  var survey = Survey<Int>.new(top), count = 0
  for call in calls { count += make(edit survey, call, list, random) }

  (survey.report(), count)
}

// Whatever happens between two collections, no branch is in both.
pub fn collect_twice(
  edit survey: Survey<Int>,
  calls: [Call],
  list: fn(Int) -> Listing<Int>?,
  random: fn() -> u64,
) -> (List<Finished<Int>>, List<Finished<Int>>) {
  claim every first in result.0 {
    every second in result.1 { first.branch != second.branch }
  }

  first = survey.collect()
  for call in calls {
    invariant every done in first {
      survey.has_passed(done.branch) and not survey.is_watched(done.branch)
    }

    _ = make(edit survey, call, list, random)
  }

  (first, survey.collect())
}

// Each child waits as a new branch of its own, so the walk can't end while one is left.
pub fn visit_once(edit survey: Survey<Int>, branch: Branch, listing: Listing<Int>) -> List<Branch> {
  claim succeeds
    == ((old survey).is_waiting(branch) and old survey.seen + listing.weight <= Int.max_value())
  claim if succeeds {
    result.size == listing.children.size and every at, child in result {
      not (old survey).is_waiting(child)
        and survey.node(child) == listing.children[at]
        and not result[..at].has(child)
    }
  }

  survey.visit(branch, _ => listing)
}

// The budget limits the calls that the caller's closure really gets, even if one of them fails.
// Returns how many it got, and how many the survey said that it made, unless it failed.
pub fn count_listings(
  edit survey: Survey<Int>,
  chosen: Branch?,
  budget: Budget,
  list: fn(Int) -> Listing<Int>?,
  random: fn() -> u64,
) -> (Int, Int?) {
  claim result.0 <= budget
  claim if result.1 is some(spent) { spent == result.0 }

  var count = 0
  spent = {
    if chosen is some(branch) {
      survey.probe_branch(branch, budget, node => {
        count += 1
        listed(list(node))
      }, random)
    } else {
      survey.probe(budget, node => {
        count += 1
        listed(list(node))
      }, random)
    }
  } catch _ {
    return (count, none)
  }

  (count, spent)
}
