// Terms for the proofs that hints and watches keep tops apart.
import ../branch { Branch }

// The top that each branch lies under.
pub type Tops = Map<Branch, Branch>

pub spec fn share_a_top(tops: Tops, branch: Branch, other: Branch) -> Bool {
  tops.get(branch) == tops.get(other)
}
