data Sum { value: F64 }

Sum is Summary {
  fn empty() -> Sum { Sum { value: 0.0 } }
  fn merged(self, other: Sum) -> Sum { Sum { value: @value + other.value } }
}

type Change = push(u16) | set(u8, u16) | remove(u8) | shrink

test "the total is that of a plain list" (changes: List<Change>) {
  var sums = SummaryList<Sum>.new(), model = List<F64>()
  for change in changes {
    match change {
      :push(value) => {
        sums.push(Sum { value: F64(value) })
        model.push(F64(value))
      }
      :set(pick, value) => if not model.is_empty() {
        sums.set(Int(pick) % model.size, Sum { value: F64(value) })
        model[Int(pick) % model.size] = F64(value)
      }
      :remove(pick) => if not model.is_empty() {
        sums.swap_remove(Int(pick) % model.size)
        _ = model.swap_remove(Int(pick) % model.size)
      }
      :shrink => {
        sums.shrink_to_fit()
        expect model.size <= sums.capacity() <= 2 * model.size
      }
    }

    expect sums.total().value == model.sum()
  }
}

test "a huge item leaves no trace once it's removed" {
  var sums = SummaryList<Sum>.new()
  for value in [each(1e30, F64.infinity()), 2.0, 3.0] { sums.push(Sum { value }) }
  sums.swap_remove(0)
  expect sums.total().value == 5.0
}
