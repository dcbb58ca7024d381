import ./amount { Amount, times }
import ./branch { Branch }
import ./findings { Findings, doubt }
import ./sample { Sample }
import ./summary_list { Summary, SummaryList }
import ./tally { Tally }
import ./trail { Trail, pick }

// The branches that are waiting at one depth. The probed ones are a sample that stands for the
// rest.
pub type Level {
  unprobed: Set<Branch> = Set(),
  probed: Map<Branch, Findings> = Map(),
  tallies: SummaryList<Tally> = SummaryList.new(),  // One for each entry of probed, in its order.
}

pub fn Level.new() -> Level { Level {} }

pub fn Level.is_empty(self) -> Bool { @unprobed.is_empty() and @probed.is_empty() }

pub fn Level.add(edit self, branch: Branch) { @unprobed.add(branch) }

// Removes a branch, and returns the trails of its probes.
pub fn Level.remove(edit self, branch: Branch) -> List<Trail> {
  if @unprobed.swap_remove(branch) { return [] }

  @tallies.swap_remove(@position(branch))
  findings = @probed.swap_remove(branch) else panic("the branch has a position")
  findings.into_trails()
}

pub fn Level.record(edit self, branch: Branch, take trail: Trail) {
  if @unprobed.swap_remove(branch) {
    @probed[branch] = Findings()
    @tallies.push(Tally.empty())
  }

  position = @position(branch)
  edit findings = @probed.value_at(position)
  findings.add(trail)
  @tallies.set(position, Tally(branch, findings))
}

pub fn Level.findings(self, branch: Branch) -> read Findings? { @probed.get(branch) }

pub fn Level.remaining(self, typical_size: Amount) -> Amount {
  times(@branch_count(), @sizes(typical_size).mean)
}

// The standard error of `remaining`, as for a sample in two stages: only some branches are probed,
// and only some paths in each. A branch with one probe is taken to be off by as much as the
// branches differ from each other.
pub fn Level.error(self, typical_size: Amount) -> Amount {
  if @probed.is_empty() { return @remaining(typical_size) }

  tally = @tallies.total()
  between = times(F64(@unprobed.size + tally.unmeasured).sqrt(), tally.sizes.deviation())
  (@branch_count() / F64(@probed.size)).sqrt() * between.hypot(tally.error)
}

// How much a probe of the level's neediest branch would help.
pub fn Level.need(self, typical_size: Amount) -> Amount {
  // Each probed branch stands for this many, so its error counts that many times.
  influence = @branch_count() / F64(max(@probed.size, 1))
  influence * max(@unprobed_need(typical_size), @tallies.total().need)
}

// Unprobed branches are equally needy. One is drawn at random, to keep the sample fair.
pub fn Level.neediest(self, typical_size: Amount, random: u64) -> Branch? {
  tally = @tallies.total()
  if @unprobed_need(typical_size) <= tally.need { return tally.neediest }
  @unprobed.key_at(pick(@unprobed.size, random))
}

fn Level.unprobed_need(self, typical_size: Amount) -> Amount {
  if @unprobed.is_empty() { 0.0 } else { doubt(@sizes(typical_size)) }
}

// The sizes of the probed branches. While there are none, the typical size stands in for one.
fn Level.sizes(self, typical_size: Amount) -> Sample {
  if @probed.is_empty() { Sample.single(typical_size) } else { @tallies.total().sizes }
}

fn Level.branch_count(self) -> Amount { F64(@unprobed.size + @probed.size) }

fn Level.position(self, branch: Branch) -> Size {
  @probed.position(branch) else panic("a waiting branch is either probed or unprobed")
}
