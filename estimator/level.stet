import ./amount { Amount, times }
import ./branch { Branch }

// The branches that are waiting at one depth.
pub type Level { unprobed: Set<Branch> = Set() }

pub fn Level.new() -> Level { Level {} }

pub fn Level.add(edit self, branch: Branch) { @unprobed.add(branch) }

pub fn Level.remove(edit self, branch: Branch) { @unprobed.swap_remove(branch) }

pub fn Level.remaining(self, typical_size: Amount) -> Amount {
  times(F64(@unprobed.size), typical_size)
}
