type Count = Int where it >= 0

test "with nothing left, the total is the least float that isn't below the count" (seen: Count) {
  total = total_of(seen, 0.0)
  expect total.to_int_clamped() >= seen
  expect total == 0.0 or total.nextafter(0.0).to_int_clamped() < seen
}

test "a total is at most one float above the plain sum" (seen: Count, remaining: Amount) {
  sum = F64(seen) + remaining
  expect sum <= total_of(seen, remaining) <= sum.nextafter(F64.infinity())
}
