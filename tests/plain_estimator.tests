// Checks the estimates against a plain estimator, which keeps every node that has been met and
// works each number out afresh by the textbook formulas.
import random
import treesize { Branch, Listing, Survey, root }
import ./trees { Unreadable }

// The number of a top, and then the position of each child on the way down from it.
type Place = List<Int>

// What one listing found.
data Sighting { place: Place, weight: Int, child_count: Size }

// Each seed gives a different tree, up to four levels below its top.
fn sight(place: Place, seed: Int) -> Sighting {
  var number = seed
  for position in place { number = number * 5 + position + 1 }
  var rng = random.new(number)
  child_count = if place.size == 1 { 4 } else if place.size < 5 { rng.below(4) } else { 0 }
  Sighting { place, weight: rng.below(10), child_count }
}

fn Sighting.listing(self) -> Listing<Place> {
  Listing { children: List.filled_by(@child_count, at => @place + [at]), weight: @weight }
}

fn mean(amounts: [F64]) -> F64 { amounts.sum() / F64(amounts.size) }

fn deviation(amounts: [F64]) -> F64 {
  if amounts.size == 1 { return amounts[0] }
  (amounts.sum(amount => (amount - mean(amounts)).powi(2)) / F64(amounts.size - 1)).sqrt()
}

fn knuth(probe: [Sighting]) -> F64 {
  var size = 0, paths = 1
  for sighting in probe {
    size += paths * sighting.weight
    paths *= sighting.child_count
  }

  F64(size)
}

type Waiting {
  branch: Branch,
  place: Place,
  probes: List<List<Sighting>> = [],
  under_way: List<Sighting> = [],
  failures: Int = 0,
}

fn Waiting.estimates(self) -> List<F64> { @probes.map(probe => knuth(probe)) }

fn Waiting.tries(self) -> Int { @probes.size + @failures.pow(2) }

fn Waiting.is_exact(self) -> Bool { @probes.last() is some(probe) and has_no_fork(probe) }

fn has_no_fork(probe: [Sighting]) -> Bool { probe.all(sighting => sighting.child_count < 2) }

fn Waiting.add(edit self, probe: [Sighting]) {
  if has_no_fork(probe) and not (@is_exact() and @estimates().last() == knuth(probe)) {
    @probes = []
  }

  @probes.push(probe)
}

// Every hint that has been given is kept, with what's left of it, which may be below 0.
data Hint { place: Place, left: Int }

type Model { waiting: List<Waiting>, met: List<Sighting> = [], hints: List<Hint> = [] }

// The position of the nearest hint at or above a place. Inner hints come after outer ones.
fn Model.nearest_hint(self, place: Place) -> Int? {
  @hints.find_last_where(hint => place.first_items(hint.place.size) == hint.place)
}

fn Model.take_from_hint(edit self, place: Place, amount: Int) {
  if @nearest_hint(place) is some(at) { @hints[at].left -= amount }
}

fn Model.hint(edit self, place: Place, size: Int) {
  @take_from_hint(place, size)
  @hints.push(Hint { place, left: size })
}

// The position of the hint that covers a waiting branch.
fn Model.cover(self, place: Place) -> Int? {
  at = try @nearest_hint(place)
  if @hints[at].place == place or @hints[at].left > 0 { at } else { none }
}

fn Model.uncovered(self) -> List<Waiting> { @waiting.filter(it => @cover(it.place) is none) }

fn Model.hinted(self) -> F64 {
  F64(Set.of(@waiting.filter_map(it => @cover(it.place))).keys().sum(at => @hints[at].left))
}

// Takes a step of a probe, which has to start at a waiting branch or go on from its last node.
fn Model.descend(edit self, sighting: Sighting) {
  edit waiting = @waiting.first_where(it => sighting.place.first_items(it.place.size) == it.place)
    else panic("a probe left the waiting branches")
  if waiting.under_way.last() is some(parent) {
    expect parent.listing().children.has(sighting.place)
  } else {
    expect sighting.place == waiting.place and not waiting.is_exact()
  }

  waiting.under_way.push(sighting)
  if sighting.child_count > 0 { return }
  probe = replace(edit waiting.under_way, [])
  waiting.add(probe)
  @met.extend(probe)
}

fn Model.pass(edit self, position: Size, sighting: Sighting, found: [Branch]) {
  probes = @waiting.remove(position).probes
  @met.push(sighting)
  @take_from_hint(sighting.place, sighting.weight)
  for at, branch in found {
    var child = Waiting { branch, place: sighting.place + [at] }
    for probe in inherited(probes, at, found.size) { child.add(probe[1..]) }
    @waiting.push(child)
  }
}

// A child gets those of the first 256 probes that went through it, or else the first later one.
// None counts if it saw another number of children, or comes before a later one that did so and
// either went the same way or found the child gone.
fn inherited(probes: [List<Sighting>], child: Size, child_count: Size) -> List<List<Sighting>> {
  early = probes.first_items(256)
    .filter(probe => probe[0].child_count == child_count and goes_through(probe, child))
  if not early.is_empty() or probes.size <= 256 { return early }

  later = probes[256..].filter(probe => probe[0].child_count <= child or goes_through(probe, child))
  last_change = later.find_last_where(probe => probe[0].child_count != child_count) else -1
  copy later[last_change + 1..].first_items(1)
}

fn goes_through(probe: [Sighting], child: Size) -> Bool { probe.get(1)?.place.last() == child }

fn Model.typical_size(self, depth: Int) -> F64 {
  met = @met.filter(sighting => sighting.place.size == depth)
  if met.is_empty() { return 1.0 }
  below = @typical_size(depth + 1)
  mean(met.map(it => F64(it.weight) + F64(it.child_count) * below))
}

fn Model.is_unexplored(self, waiting: Waiting) -> Bool {
  @met.all(sighting => sighting.place.size != waiting.place.size)
}

fn Model.level(self, depth: Int) -> List<Waiting> {
  @uncovered().filter(it => it.place.size == depth)
}

// The sizes of a depth's probed branches, or else the typical size.
fn Model.sizes(self, depth: Int) -> List<F64> {
  probed = @level(depth).filter(it => not it.probes.is_empty())
  if probed.is_empty() { [@typical_size(depth)] } else { probed.map(it => mean(it.estimates())) }
}

// How many branches each of those sizes stands for.
fn Model.influence(self, depth: Int) -> F64 { F64(@level(depth).size) / F64(@sizes(depth).size) }

// A branch's share of the variance of the remaining size.
fn Model.variance(self, waiting: Waiting) -> F64 {
  (depth, count) = (waiting.place.size, waiting.probes.size)
  if waiting.is_exact() { return 0.0 }
  if count < 2 { return @influence(depth) * deviation(@sizes(depth)).powi(2) }
  @influence(depth) * deviation(waiting.estimates()).powi(2) / F64(count)
}

fn Model.need(self, waiting: Waiting) -> F64 {
  (depth, count, tries) = (waiting.place.size, waiting.probes.size, waiting.tries())
  if @is_unexplored(waiting) and tries == 0 { return F64.infinity() }
  if waiting.is_exact() { return 0.0 }
  sizes = if count == 0 { @sizes(depth) } else { waiting.estimates() }
  @influence(depth) * (1.0 + mean(sizes) + deviation(sizes)) / F64(max(tries * (tries + 1), 1))
}

fn Model.check(self, edit survey: Survey<Place>, draw: u64) {
  report = survey.report()
  uncovered = @uncovered()
  expect report.hinted == @hinted()
  expect report.remaining.is_near(
    @hinted() + uncovered.sum(it => mean(@sizes(it.place.size))),
    1e-6,
  )
  is_empty_guess = report.remaining == 0.0
    and not @waiting.all(it => it.is_exact() and mean(it.estimates()) == 0.0)
  if is_empty_guess or uncovered.any(it => @is_unexplored(it)) {
    expect report.spread == F64.infinity()
  } else {
    guesses = uncovered.filter(it => it.probes.is_empty()).map(it => mean(@sizes(it.place.size)))
    error = uncovered.sum(it => @variance(it)).sqrt()
    expect report.spread.is_near(max(error, guesses.max() else 0.0), 1e-6)
  }

  greatest_need = uncovered.map(it => @need(it)).max() else 0.0
  neediest = survey.neediest(draw)
  expect (neediest is none) == (greatest_need == 0.0)
  expect neediest is none or uncovered.any(it => it.branch == neediest)
  for waiting in @waiting {
    if waiting.branch == neediest { expect @need(waiting) >= greatest_need - 1e-6 }
    results = survey.probe_results(waiting.branch)
    expect (results?.count else 0) == waiting.probes.size
    if results is some(found) {
      expect found.mean.is_near(mean(waiting.estimates()), 1e-6)
      expect found.spread.is_near(deviation(waiting.estimates()), 1e-6)
    }
  }
}

// Lists a node for a probe. One listing in 20 fails, which loses that probe alone.
fn Model.list(edit self, place: Place, tree: Int, edit rng: random.Rng) -> Listing<Place> {
  sighting = sight(place, tree)
  if rng.below(20) == 0 {
    for edit waiting in @waiting {
      if place.first_items(waiting.place.size) == waiting.place {
        waiting.under_way = []
        waiting.failures += 1
      }
    }

    fail Unreadable {}
  }

  @descend(sighting)
  sighting.listing()
}

// Lists a node for a probe whose branch the survey chose. A new probe has to go to one of the least
// tried at its depth.
fn Model.list_uncovered(
  edit self,
  place: Place,
  tree: Int,
  edit rng: random.Rng,
) -> Listing<Place> {
  expect @uncovered().any(it => place.first_items(it.place.size) == it.place)
  open = @level(place.size).filter(it => not it.is_exact())
  if open.first_where(it => it.place == place) is some(chosen) {
    expect open.all(it => it.tries() >= chosen.tries())
  }

  @list(place, tree, edit rng)
}

test "the estimates, the spread and the neediest branch are a plain estimator's" (seed: u32) {
  compare_walks(seed, 0)
}

test "they still are once a branch has had more probes than it keeps" (seed: u32) {
  compare_walks(seed, 256)
}

test "they still are with hints, however wrong, and watches" (seed: u32) {
  compare_walks(seed, 0, has_hints: true)
}

test "they still are with tops that are added along the way" (seed: u32, has_hints: Bool) {
  compare_walks(seed, 0, has_hints, adds_tops: true)
}

fn Model.add_top(edit self, edit survey: Survey<Place>, number: Int) {
  @waiting.push(Waiting { branch: survey.add_top([number]), place: [number] })
}

// Watches a branch or gives it a hint, which is often 0 or small enough to be used up.
fn Model.annotate(edit self, edit survey: Survey<Place>, edit rng: random.Rng) {
  Waiting { branch, place, .. } = copy @waiting[rng.below(@waiting.size)]
  size = rng.below([1, 10, 30, 100][rng.below(4)])
  if rng.below(4) == 0 {
    survey.watch(branch)
  } else if @hints.any(hint => hint.place == place) {
    expect survey.hint(branch, size) fails :already_hinted
  } else {
    survey.hint(branch, size)
    @hint(place, size)
  }

  @check(edit survey, rng.next())
}

// The walk starts with some probes that all take one path, so that only later ones find the rest.
fn compare_walks(seed: u32, first_probes: Int, has_hints: Bool = false, adds_tops: Bool = false) {
  var survey = Survey<Place>.new([0]), rng = random.new(seed), dice = random.new(Int(seed) + 1)
  var model = Model { waiting: [Waiting { branch: root, place: [0] }] }, tree = Int(seed)
  while model.waiting[0].probes.size < first_probes {
    survey.probe(1, at => model.list(at, tree, edit rng), () => u64(seed)) catch Unreadable(_) {}
  }

  for step in 1..=40 {
    if model.waiting.is_empty() { break }
    if adds_tops and rng.below(8) == 0 {
      model.add_top(edit survey, step)
      model.check(edit survey, rng.next())
    }

    if has_hints and rng.below(3) == 0 { model.annotate(edit survey, edit rng) }
    position = rng.below(model.waiting.size)
    Waiting { branch, place, .. } = copy model.waiting[position]
    budget = rng.below(10)
    match rng.below(20) {
      0 => tree += 1
      1 => {
        survey.skip(branch)
        model.pass(position, Sighting { place, weight: 0, child_count: 0 }, [])
      }
      2..=9 => {
        sighting = sight(place, tree)
        model.pass(position, sighting, survey.visit(branch, _ => sighting.listing()))
      }
      10..=14 => {
        survey.probe(budget, at => model.list_uncovered(at, tree, edit rng), () => dice.next())
      } catch Unreadable(_) {}
      else => {
        survey.probe_branch(branch, budget, at => model.list(at, tree, edit rng), () => dice.next())
      } catch Unreadable(_) {}
    }

    model.check(edit survey, rng.next())
  }
}
