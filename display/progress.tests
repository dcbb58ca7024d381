// Returns what's shown after each pair of a count seen and an estimate of the rest.
fn shown_after(updates: [(Int, F64)]) -> List<Text> {
  var meter = Meter()
  updates.map(((seen, remaining)) => {
    meter.advance(seen, remaining)
    "{meter.shown}"
  })
}

test "while the estimate holds, progress is the share that has been seen" {
  expect shown_after([(0, 200.0), (1, 199.0), (100, 100.0)]) == ["0.00%", "0.50%", "50.00%"]
}

test "when the estimate rises, progress waits for the walk" {
  expect shown_after([(50, 50.0), (60, 940.0), (600, 400.0)]) == ["50.00%", "50.00%", "60.00%"]
}

test "when the estimate drops, progress catches up evenly" {
  expect shown_after([(100, 900.0), (110, 20.0), (120, 10.0)]) == ["10.00%", "40.00%", "70.00%"]
}

test "after waiting, progress goes on from where it stood" {
  expect shown_after([(50, 50.0), (60, 940.0), (70, 30.0)]) == ["50.00%", "50.00%", "62.50%"]
}

test "an estimate that dips for a moment doesn't throw progress ahead" {
  expect shown_after([(100, 900.0), (101, 99.0), (200, 800.0)]) == ["10.00%", "10.90%", "20.00%"]
}

test "steps that are too small to show still add up" {
  updates = List.filled_by(1001, seen => (seen, F64(100_000 - seen)))
  expect shown_after(updates).last() == "1.00%"
}

test "no estimate completes the bar, or spoils later ones" {
  expect shown_after([(0, 0.0), (1, F64.infinity()), (2, 0.0)]) == ["0.00%", "0.00%", "99.99%"]
}

test "progress prints with two decimals, and is ordered as it reads" {
  rising = [0, 7, 70, 905, 1000, 9999, 10_000].map(hundredths => Progress { hundredths })
  expect rising.map(progress => "{progress}")
    == ["0.00%", "0.07%", "0.70%", "9.05%", "10.00%", "99.99%", "100.00%"]
  expect rising.is_sorted() and rising[0] < rising[1]
}

test "a bar's last cell is filled only on completion" {
  var meter = Meter()
  meter.advance(1_000_000, 1.0)
  expect meter.shown.out_of(40) == 39 and meter.shown.out_of(100) == 99
  meter.finish()
  expect meter.shown.out_of(Int.max_value()) == Int.max_value() and "{meter.shown}" == "100.00%"
}
