// Records a reading that held for many positions, without visiting each of them.
part of plateaus

// A `proved require` has to use this, and not the call. If it calls ordinary code, a user's release
// can't rely on it to rule out a panic, and test/release.sh fails.
const max_count = Int.max_value()

// A reading can't hold for fewer than 0 positions.
pub data NegativeLength { length: Int }

NegativeLength is Shown {
  fn text(self) -> Text { "a reading can't hold for {@length} positions" }
}

// Records a reading that held for `length` positions, just as that many calls of `add` would. If
// they don't all fit, none is recorded. At most a budget's worth are added one at a time.
pub fn Summary.add_held(edit self, reading: Int, length: Int) fails NegativeLength | Full {
  spec position = (old self).count()

  claim terminates
  claim same as Summary.add_singly
  claim (fails NegativeLength) == (length < 0)
  claim (fails Full) == (position + length > Int.max_value())
  claim if fails { identical(self, old self) } else { @count() == position + length }
  claim @budget == old @budget

  if length < 0 { fail NegativeLength { length } }
  if length > Int.max_value() - @count() { fail Full {} }

  for done in 0..length {
    invariant @budget == old @budget and @count() == position + done
    invariant identical(self, Summary.add_singly.after(done).self)

    // However long the reading held, the budget limits how many are added singly.
    invariant done <= @budget

    // The last `done` segments are this call's, with one reading each.
    invariant done <= @segments.size
      and every i in @segments.size - done..@segments.size { is_single(@segments[i], reading) }

    if @segments.size == @budget {
      at = tightest_pair(@segments, flat(@count(), 1, reading))

      // A merge that takes in one of this call's readings will be chosen for all the rest too.
      if at + done >= @segments.size - 1 {
        prove takes_next(@segments, at, reading)
        prove every p in done..length + 1 {
          Summary.add_singly.after(p).self.count() == position + p
        }

        proof rest_are_taken_in(old self, reading, length, done, at, length - done)
        lengthen(edit @segments, at, reading, length - done)
        return
      }
    }

    @add(reading)
  }
}

// Adds `length` more of this reading to the segment at `at`, and moves the later ones along.
fn lengthen(edit segments: [Segment], at: Int, reading: Int, length: Int) {
  proved require 0 <= at < segments.size and is_unbroken(segments)
  proved require 1 <= length <= max_count - end_of(segments)

  claim is_lengthened(old segments, at, reading, length, segments)

  segments[at] = joined(segments[at], flat(segments[at].end, length, reading))
  prove every i in at + 1..segments.size { segments[i].end <= end_of(old segments) }
  for later in at + 1..segments.size {
    segments[later] = flat(segments[later].start + length, 1, reading)
  }
}

// The segment of `length` equal readings.
fn flat(start: Int, length: Int, reading: Int) -> Segment {
  proved require start >= 0 and 1 <= length <= max_count - start

  total = i128(reading) * length
  Segment { start, end: start + length, low: reading, high: reading, recorded_total: total }
}

// The claims above are written in terms of these definitions.

// What a held reading means, however long this would take.
internal fn Summary.add_singly(edit self, reading: Int, length: Int) fails NegativeLength | Full {
  claim terminates
  claim never panics

  if length < 0 { fail NegativeLength { length } }
  if @count().checked_add(length) is none { fail Full {} }
  for _ in 0..length { @add(reading) }
}
