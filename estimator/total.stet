import ./amount { Amount }

// A float can hold every whole number below this one, but only some of those above it.
pub const exact_limit = 1 << 53

// Adds an estimate to an exact count. The nearest float can be below a large count, and then the
// total is the next one up.
pub fn total_of(seen: Int, remaining: Amount) -> Amount {
  require seen >= 0

  spec sum = F64(seen) + remaining

  claim is_at_least(result, seen)
  claim if seen < exact_limit or is_at_least(sum, seen) { result == sum }
  claim if seen < exact_limit and remaining == 0.0 { result.to_int() == seen }

  var total: Amount = F64(seen) + remaining
  prove sum >= F64(seen)
  while total.to_int_clamped() < seen { total = total.nextafter(F64.infinity()) }

  total
}

// Compares a float with a count exactly, where `amount >= F64(count)` would round the count first.
pub spec fn is_at_least(amount: F64, count: Int) -> Bool {
  amount >= 0.0 and amount.to_int_clamped() >= count
}
