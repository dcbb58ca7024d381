// Turns estimates that go up and down into progress that only goes forward.

// Progress is in hundredths of a percent. It isn't a float, which a caller could round up to 100%.
const complete = 10_000

type Hundredths = Int where 0 <= it <= complete

pub type Progress { pub readonly hundredths: Hundredths }

pub Progress is Ordered

pub Progress is Shown {
  fn text(self) -> Text {
    // The text is never rounded up, so it shows completion only when that's reached.
    claim (result == "100.00%") == @is_complete()
    claim hundredths_in(result) == @hundredths

    "{@hundredths / 100}.{(@hundredths % 100).zero_pad(2)}%"
  }
}

// Reads a text such as "42.17%" as its reader would, or returns none if it has another form.
pub spec fn hundredths_in(text: [u8]) -> Int? {
  point = text.size - 4
  if point < 1 or text[point] != '.' or text[point + 3] != '%' { return none }
  whole = try text[..point].parse_digits(10)
  whole * 100 + try text[point + 1..point + 3].parse_digits(10)
}

pub fn Progress.is_complete(self) -> Bool { @hundredths == complete }

// Scales the progress, rounding down, as for the cells of a bar. `out_of(100)` is a percentage.
pub fn Progress.out_of(self, whole: Int) -> Int {
  require whole > 0

  claim 0 <= result <= whole
  claim (result == whole) == @is_complete()

  Int(i128(@hundredths) * i128(whole) / complete)
}

// Remembers what has been shown. `fraction` is that progress before rounding, and `counted` is how
// much the walk had seen by then.
pub type Meter { pub readonly shown: Progress, fraction: F64 = 0.0, counted: Int = 0 }

pub fn Meter.new() -> Meter { Meter { shown: Progress { hundredths: 0 } } }

// Takes account of the work that an unfinished walk has done since the last call.
pub fn Meter.advance(edit self, seen: Int, remaining: F64) {
  claim @shown.hundredths >= old @shown.hundredths
  claim @shown.is_complete() == (old @shown).is_complete()

  if seen == @counted { return }

  // The new work earns its share of the rest of the bar, so an estimate that drops causes no leap.
  work = F64(seen - @counted)
  earned = @fraction + (1.0 - @fraction) * work / (work + remaining)

  // If the estimate has risen instead, the bar waits for the walk to catch up.
  estimated = F64(seen) / (F64(seen) + remaining)
  @fraction = max(@fraction, min(earned, estimated))
  @counted = seen

  hundredths = (@fraction * F64(complete)).round().to_int_clamped(0, complete - 1)
  if hundredths > @shown.hundredths { @shown = Progress { hundredths } }
}

pub fn Meter.finish(edit self) { @shown = Progress { hundredths: complete } }
