// An estimated size. It's a float because a search tree can be far larger than any integer type.
// One that's too large even for a float is infinity, and none is ever NaN.
pub type Amount = F64 where it >= 0.0

// Multiplies two amounts, where none of an infinite amount is nothing, and not NaN.
pub fn times(count: Amount, each: Amount) -> Amount {
  if count == 0.0 or each == 0.0 { 0.0 } else { count * each }
}

expect times(0.0, F64.infinity()) == 0.0 and times(F64.infinity(), 0.0) == 0.0
