import ./amount { Amount, times }
import ./branch { Branch }
import ./findings { Findings, doubt }
import ./sample { Sample }
import ./slack { has_slack }
import ./summary_list { Summary, SummaryList }
import ./tally { Tally }
import ./trail { Trail, pick }

// The uncovered branches that wait at one depth. The probed ones are a sample that stands for the
// rest. One whose probes have all failed has been tried, but is still unprobed.
pub type Level {
  untried: Set<Branch> = Set(),
  tried: Map<Branch, Findings> = Map(),
  tallies: SummaryList<Tally> = SummaryList.new(),  // One for each entry of tried, in its order.
  peak: Size = 0,  // The most branches that it has held since it was last shrunk.
}

pub fn Level.new() -> Level { Level {} }

pub fn Level.is_empty(self) -> Bool { @untried.is_empty() and @tried.is_empty() }

pub fn Level.has_untried(self) -> Bool { not @untried.is_empty() }

// Adds a branch, with its findings if probes have tried it.
pub inline fn Level.add(edit self, branch: Branch, take findings: Findings?) {
  match take findings {
    some(found) => @add_tried(branch, found)
    none => @untried.add(branch)
  }

  @peak = max(@peak, @size())
}

fn Level.add_tried(edit self, branch: Branch, take findings: Findings) {
  @tallies.push(Tally(branch, findings))
  @tried[branch] = findings
}

// Removes a branch, and returns its findings if probes have tried it.
pub inline fn Level.remove(edit self, branch: Branch) -> Findings? {
  findings = if @untried.swap_remove(branch) { none } else { some(@remove_tried(branch)) }
  if has_slack(@size(), @peak) { @shrink() }
  findings
}

fn Level.remove_tried(edit self, branch: Branch) -> Findings {
  @tallies.swap_remove(@position(branch))
  @tried.swap_remove(branch) else panic("the branch has a position")
}

// Frees the spare room, which over all depths could be a slot for every node of the tree.
fn Level.shrink(edit self) {
  @untried.shrink_to_fit()
  @tried.shrink_to_fit()
  @tallies.shrink_to_fit()
  @peak = @size()
}

// Records a probe of a branch. It has no trail if one of its listings failed.
pub fn Level.record(edit self, branch: Branch, take outcome: Trail?) {
  if @untried.swap_remove(branch) {
    @tried[branch] = Findings()
    @tallies.push(Tally.empty())
  }

  position = @position(branch)
  edit findings = @tried.value_at(position)
  findings.record(outcome)
  @tallies.set(position, Tally(branch, findings))
}

pub fn Level.findings(self, branch: Branch) -> read Findings? { @tried.get(branch) }

pub fn Level.remaining(self, typical_size: Amount) -> Amount {
  times(@branch_count(), @sizes(typical_size).mean)
}

// The size that's guessed for each unprobed branch, or 0 if there are none.
pub fn Level.guess(self, typical_size: Amount) -> Amount {
  if @probed_count() < @size() { @sizes(typical_size).mean } else { 0.0 }
}

// The standard error of `remaining`, as for a sample in two stages: only some branches are probed,
// and only some paths in each. A branch with one probe is taken to be off by as much as the
// branches differ from each other.
pub fn Level.error(self, typical_size: Amount) -> Amount {
  if @probed_count() == 0 { return @remaining(typical_size) }

  tally = @tallies.total()
  between = times(F64(@untried.size + tally.unmeasured).sqrt(), tally.sizes.deviation())
  (@branch_count() / F64(@probed_count())).sqrt() * between.hypot(tally.error)
}

// How much a probe of the level's neediest branch would help.
pub fn Level.need(self, typical_size: Amount) -> Amount {
  // Each probed branch stands for this many, so its error counts that many times.
  influence = @branch_count() / F64(max(@probed_count(), 1))
  influence * max(@unprobed_need(typical_size), @tallies.total().neediest.score)
}

// Untried branches are equally needy.
pub fn Level.neediest(self, typical_size: Amount, random: u64) -> Branch? {
  tally = @tallies.total()
  if @unprobed_need(typical_size) <= tally.neediest.score { return tally.neediest.branch }
  @draw_untried(random) else tally.to_retry.branch
}

// Returns the branch that has had the fewest tries, or none if probes have seen every one whole.
pub fn Level.least_tried(self, random: u64) -> Branch? {
  @draw_untried(random) else @tallies.total().tries.least_tried
}

// That of its most reliable branch, or 0 if probes have seen every one whole.
pub fn Level.reliability(self) -> Amount {
  if @has_untried() { 1.0 } else { @tallies.total().tries.reliability }
}

// It's drawn at random, to keep the sample fair.
pub fn Level.draw_untried(self, random: u64) -> Branch? {
  if @has_untried() { @untried.key_at(pick(@untried.size, random)) } else { none }
}

fn Level.unprobed_need(self, typical_size: Amount) -> Amount {
  urgency = if @has_untried() { 1.0 } else { @tallies.total().to_retry.score }
  times(urgency, doubt(@sizes(typical_size)))
}

// The sizes of the probed branches. While there are none, the typical size stands in for one.
fn Level.sizes(self, typical_size: Amount) -> Sample {
  if @probed_count() == 0 { Sample.single(typical_size) } else { @tallies.total().sizes }
}

pub fn Level.size(self) -> Size { @untried.size + @tried.size }

fn Level.branch_count(self) -> Amount { F64(@size()) }

pub fn Level.probed_count(self) -> Size { @tallies.total().sizes.count }

fn Level.position(self, branch: Branch) -> Size {
  @tried.position(branch) else panic("a waiting branch is either tried or untried")
}
