import ./amount { Amount }

// The mean and scatter of some amounts. `scatter` is their root-mean-square distance from the mean.
// It's kept in place of a variance, which would overflow for amounts above 1e154.
pub type Sample { pub readonly count: Size, pub readonly mean: Amount, scatter: Amount }

pub fn Sample.empty() -> Sample { Sample { count: 0, mean: 0.0, scatter: 0.0 } }

pub fn Sample.single(amount: Amount) -> Sample { Sample { count: 1, mean: amount, scatter: 0.0 } }

// Returns the sample that has the amounts of both, by Chan's formula.
pub fn Sample.merged(self, other: Sample) -> Sample {
  if @count == 0 { return other }
  if other.count == 0 { return self }

  count = @count + other.count
  if not (@mean.is_finite() and other.mean.is_finite()) {
    return Sample { count, mean: F64.infinity(), scatter: F64.infinity() }
  }

  share = F64(@count) / F64(count)
  other_share = F64(other.count) / F64(count)
  gap = other.mean - @mean
  within_each = (@scatter * share.sqrt()).hypot(other.scatter * other_share.sqrt())
  between = gap * (share * other_share).sqrt()
  Sample { count, mean: @mean + gap * other_share, scatter: within_each.hypot(between) }
}

// The standard deviation. One amount can't show any, so it's taken to be off by its own size.
pub fn Sample.deviation(self) -> Amount {
  if @count < 2 { @mean } else { @scatter * (F64(@count) / F64(@count - 1)).sqrt() }
}
