// Records a reading that held for many positions, without visiting each of them.
part of plateaus

// A reading can't hold for fewer than 0 positions.
pub data NegativeLength { length: Int }

NegativeLength is Shown {
  fn text(self) -> Text { "a reading can't hold for {@length} positions" }
}

// Records a reading that held for `length` positions, just as that many calls of `add` would. If
// they don't all fit, none is recorded. At most a budget's worth are added one at a time.
pub fn Summary.add_held(edit self, reading: Int, length: Int) fails NegativeLength | Full {
  if length < 0 { fail NegativeLength { length } }
  if length > Int.max_value() - @count() { fail Full {} }

  for done in 0..length {
    // The last `done` segments are this call's, with one reading each.
    if @segments.size == @budget {
      at = tightest_pair(@segments, flat(@count(), 1, reading))

      // A merge that takes in one of this call's readings will be chosen for all the rest too.
      if at + done >= @segments.size - 1 {
        lengthen(edit @segments, at, reading, length - done)
        return
      }
    }

    @add(reading)
  }
}

// Adds `length` more of this reading to the segment at `at`, and moves the later ones along.
fn lengthen(edit segments: [Segment], at: Int, reading: Int, length: Int) {
  segments[at] = joined(segments[at], flat(segments[at].end, length, reading))
  for later in at + 1..segments.size {
    segments[later] = flat(segments[later].start + length, 1, reading)
  }
}

// The segment of `length` equal readings.
fn flat(start: Int, length: Int, reading: Int) -> Segment {
  total = i128(reading) * length
  Segment { start, end: start + length, low: reading, high: reading, recorded_total: total }
}
