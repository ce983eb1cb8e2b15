// Answers questions about a stretch of the series, from the segments alone.
part of plateaus

// The true answer is from `at_least` to `at_most`, including both. They're equal if it's known.
pub data Bounds<T> { at_least: T, at_most: T }

// The readings from position `start` up to, but not including, position `end`. It borrows its
// summary's segments.
pub type Stretch { segments: [Segment], start: Int, end: Int }
  claim is_unbroken(@segments) and 0 <= @start < @end <= end_of(@segments)

// The stretch was empty, ran backward, started below 0 or ended past the count of readings.
pub data InvalidStretch { start: Int, end: Int, count: Int }

InvalidStretch is Shown {
  fn text(self) -> Text {
    "{@start}..{@end} isn't a stretch of one or more readings in 0..{@count}"
  }
}

// Picks out a stretch to ask about. Each question takes time in proportion to the number of
// segments.
pub fn Summary.stretch(self, start: Int, end: Int) -> Stretch fails InvalidStretch {
  claim terminates
  claim succeeds == (0 <= start < end <= @count())
  claim if succeeds {
    result.segments == @segments and result.start == start and result.end == end
  }

  if not (0 <= start < end <= @count()) { fail InvalidStretch { start, end, count: @count() } }
  Stretch { segments: @segments, start, end }
}

pub fn Stretch.least(self) -> Bounds<Int> {
  claim terminates
  claim @has_bounds(:least, result.at_least, result.at_most)

  as_ints(@bounds(:least))
}

pub fn Stretch.greatest(self) -> Bounds<Int> {
  claim terminates
  claim @has_bounds(:greatest, result.at_least, result.at_most)

  as_ints(@bounds(:greatest))
}

pub fn Stretch.total(self) -> Bounds<i128> {
  claim terminates
  claim @has_bounds(:total, result.at_least, result.at_most)

  @bounds(:total)
}

// The total's bounds, divided by the length, with the lower rounded down and the upper rounded up.
pub fn Stretch.mean(self) -> Bounds<Int> {
  claim terminates
  claim 0 <= @total().at_least - result.at_least * (@end - @start) < @end - @start
  claim 0 <= result.at_most * (@end - @start) - @total().at_most < @end - @start

  (total, size) = (@total(), @end - @start)
  as_ints(Bounds {
    at_least: total.at_least.floor_div(size),
    at_most: (total.at_most + size - 1).floor_div(size),
  })
}

// How many of the readings were above the level. One that equals it counts as above.
pub fn Stretch.count_above(self, level: Int) -> Bounds<Int> {
  claim terminates
  claim @has_bounds(:count_above(level), result.at_least, result.at_most)

  as_ints(@bounds(:count_above(level)))
}

inline fn as_ints(bounds: Bounds<i128>) -> Bounds<Int> {
  Bounds { at_least: Int(bounds.at_least), at_most: Int(bounds.at_most) }
}

type Question = least | greatest | total | count_above(Int)

// No segment limits another's readings, so each can be at its extreme at once.
fn Stretch.bounds(self, question: Question) -> Bounds<i128> {
  claim terminates
  claim @has_bounds(question, result.at_least, result.at_most)
  claim is_in_range(result, question, @end - @start)

  nothing = answer_for_no_readings(question)
  var found = Bounds { at_least: nothing, at_most: nothing }
  for done, next in @segments {
    // So far the bounds are true, and each is the answer for some series.
    invariant are_true(self, done, question, found.at_least, found.at_most)
      and is_reached(self, done, question, found.at_least)
      and is_reached(self, done, question, found.at_most)
    invariant is_in_range(found, question, max(min(end_of(@segments[..done]), @end) - @start, 0))

    spec before = found
    taken = min(next.end, @end) - max(next.start, @start)
    if taken > 0 {
      added = bounds_within(next, taken, question)
      found.at_least = combined(question, found.at_least, added.at_least)
      found.at_most = combined(question, found.at_most, added.at_most)
    }

    proof bounds_stay_true(self, done, question, before, found)
    proof bound_stays_reached(self, done, question, before, found, is_up: false)
    proof bound_stays_reached(self, done, question, before, found, is_up: true)
  }

  found
}

// The bounds for `taken` of a segment's readings. They may be in any order, so it doesn't matter
// which those are.
fn bounds_within(whole: Segment, taken: Int, question: Question) -> Bounds<i128> {
  require 1 <= taken <= whole.size()

  claim is_in_range(result, question, taken)

  (low, high) = (i128(whole.low), i128(whole.high))
  (up, down) = (Distances.above_low(whole), Distances.below_high(whole))
  match question {
    :least => Bounds { at_least: low, at_most: low + up.largest_least(taken) }
    :greatest => Bounds { at_least: high - down.largest_least(taken), at_most: high }
    :total => Bounds {
      at_least: taken * high - down.largest_total(taken),
      at_most: taken * low + up.largest_total(taken),
    }
    :count_above(level) => Bounds {
      at_least: taken - down.most_reaching(taken, high - level + 1),
      at_most: up.most_reaching(taken, level - low),
    }
  }
}

// Combining this with any answer gives that answer.
table answer_for_no_readings(question: Question) -> i128 {
  :least                    => Int.max_value()
  :greatest                 => Int.min_value()
  :total or :count_above(_) => 0
}

// The answer for two runs of readings together, given the answer for each.
inline fn combined(question: Question, a: i128, b: i128) -> i128 {
  match question {
    :least => min(a, b)
    :greatest => max(a, b)
    :total | :count_above(_) => a + b
  }
}

// The claims above are written in terms of these definitions, and those in fitting.stet.

// The stretch's readings, as far as the series goes.
spec fn Stretch.part_of(self, series: [Int]) -> [Int] {
  series[min(@start, series.size)..min(@end, series.size)]
}

spec fn least_of(readings: [Int]) -> Int {
  claim result <= Int.max_value() and every reading in readings { result <= reading }
  claim result == Int.max_value() or any reading in readings { result == reading }

  last = readings.last() else return Int.max_value()
  min(least_of(readings[..readings.size - 1]), last)
}

spec fn greatest_of(readings: [Int]) -> Int {
  claim result >= Int.min_value() and every reading in readings { result >= reading }
  claim result == Int.min_value() or any reading in readings { result == reading }

  last = readings.last() else return Int.min_value()
  max(greatest_of(readings[..readings.size - 1]), last)
}

// The true answer, for someone who has the readings.
spec fn answer(question: Question, readings: [Int]) -> Int {
  match question {
    :least => least_of(readings)
    :greatest => greatest_of(readings)
    :total => readings.sum()
    :count_above(level) => count_reaching(readings, level)
  }
}

// Every series that fits the first `done` segments has an answer within these bounds.
spec fn are_true(
  asked: Stretch,
  done: Int,
  question: Question,
  at_least: Int,
  at_most: Int,
) -> Bool {
  require 0 <= done <= asked.segments.size

  every series: Series {
    if series_fits(asked.segments[..done], series.readings) {
      at_least <= answer(question, asked.part_of(series.readings)) <= at_most
    }
  }
}

// Some series that fits the first `done` segments has this answer.
spec fn is_reached(asked: Stretch, done: Int, question: Question, bound: Int) -> Bool {
  require 0 <= done <= asked.segments.size

  any series: Series {
    series_fits(asked.segments[..done], series.readings)
      and answer(question, asked.part_of(series.readings)) == bound
  }
}

// These bounds are true of every series that fits the segments, and no narrower ones are.
spec fn Stretch.has_bounds(self, question: Question, at_least: Int, at_most: Int) -> Bool {
  are_true(self, @segments.size, question, at_least, at_most)
    and is_reached(self, @segments.size, question, at_least)
    and is_reached(self, @segments.size, question, at_most)
}
