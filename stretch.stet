// Answers questions about a stretch of the series, from the segments alone.
part of plateaus

// The true answer is from `at_least` to `at_most`, including both. They're equal if it's known.
pub data Bounds<T> { at_least: T, at_most: T }

// The readings from position `start` up to, but not including, position `end`. It borrows its
// summary's segments.
pub type Stretch { segments: [Segment], start: Int, end: Int }
  claim is_unbroken(@segments) and 0 <= @start < @end <= (@segments.last()?.end else 0)

// The stretch was empty, ran backward, started below 0 or ended past the count of readings.
pub data InvalidStretch { start: Int, end: Int, count: Int }

InvalidStretch is Shown {
  fn text(self) -> Text {
    "{@start}..{@end} isn't a stretch of one or more readings in 0..{@count}"
  }
}

// Picks out a stretch to ask about. Each question takes time in proportion to the number of
// segments.
pub fn Summary.stretch(self, start: Int, end: Int) -> Stretch fails InvalidStretch {
  claim succeeds == (0 <= start < end <= @count())

  if not (0 <= start < end <= @count()) { fail InvalidStretch { start, end, count: @count() } }
  Stretch { segments: @segments, start, end }
}

pub fn Stretch.least(self) -> Bounds<Int> { as_ints(@bounds(:least)) }

pub fn Stretch.greatest(self) -> Bounds<Int> { as_ints(@bounds(:greatest)) }

pub fn Stretch.total(self) -> Bounds<i128> { @bounds(:total) }

// The total's bounds, divided by the length, with the lower rounded down and the upper rounded up.
pub fn Stretch.mean(self) -> Bounds<Int> {
  (total, size) = (@total(), @end - @start)
  as_ints(Bounds {
    at_least: total.at_least.floor_div(size),
    at_most: (total.at_most + size - 1).floor_div(size),
  })
}

// How many of the readings were above the level. One that equals it counts as above.
pub fn Stretch.count_above(self, level: Int) -> Bounds<Int> {
  as_ints(@bounds(:count_above(level)))
}

fn as_ints(bounds: Bounds<i128>) -> Bounds<Int> {
  Bounds { at_least: Int(bounds.at_least), at_most: Int(bounds.at_most) }
}

type Question = least | greatest | total | count_above(Int)

// No segment limits another's readings, so each can be at its extreme at once.
fn Stretch.bounds(self, question: Question) -> Bounds<i128> {
  nothing = answer_for_no_readings(question)
  var found = Bounds { at_least: nothing, at_most: nothing }
  for each in @segments {
    taken = min(each.end, @end) - max(each.start, @start)
    if taken <= 0 { continue }
    part = bounds_within(each, taken, question)
    found = Bounds {
      at_least: combined(question, found.at_least, part.at_least),
      at_most: combined(question, found.at_most, part.at_most),
    }
  }

  found
}

// The bounds for `taken` of a segment's readings. They may be in any order, so it doesn't matter
// which those are.
fn bounds_within(whole: Segment, taken: Int, question: Question) -> Bounds<i128> {
  require 1 <= taken <= whole.size()

  (low, high) = (i128(whole.low), i128(whole.high))
  (up, down) = (Distances.above_low(whole), Distances.below_high(whole))
  match question {
    :least => Bounds { at_least: low, at_most: low + up.largest_least(taken) }
    :greatest => Bounds { at_least: high - down.largest_least(taken), at_most: high }
    :total => Bounds {
      at_least: taken * high - down.largest_total(taken),
      at_most: taken * low + up.largest_total(taken),
    }
    :count_above(level) => Bounds {
      at_least: taken - down.most_reaching(taken, high - level + 1),
      at_most: up.most_reaching(taken, level - low),
    }
  }
}

// Combining this with any answer gives that answer.
table answer_for_no_readings(question: Question) -> i128 {
  :least                    => Int.max_value()
  :greatest                 => Int.min_value()
  :total or :count_above(_) => 0
}

// The answer for two runs of readings together, given the answer for each.
fn combined(question: Question, a: i128, b: i128) -> i128 {
  match question {
    :least => min(a, b)
    :greatest => max(a, b)
    :total | :count_above(_) => a + b
  }
}
