// Why a stretch's bounds are true of every series that fits the segments, and are the narrowest.
part of plateaus

// The bounds are no further out than an answer for this many readings can be, so nothing overflows.
spec fn is_in_range(bounds: Bounds<i128>, question: Question, size: Int) -> Bool {
  (least, most) = match question {
    :least | :greatest => (Int.min_value(), Int.max_value())
    :total => (size * Int.min_value(), size * Int.max_value())
    :count_above(_) => (0, size)
  }

  least <= bounds.at_least <= most and least <= bounds.at_most <= most
}

// Each distance is how far that reading is above the origin, or else how far it's below it.
spec fn are_distances(distances: [Int], readings: [Int], origin: Int, is_up: Bool) -> Bool {
  distances.size == readings.size and every i in 0..readings.size {
    distances[i] == if is_up { readings[i] - origin } else { origin - readings[i] }
  }
}

proof fn total_by_distances(distances: [Int], readings: [Int], origin: Int, is_up: Bool) {
  require are_distances(distances, readings, origin, is_up)

  claim readings.sum()
    == readings.size * origin + if is_up { distances.sum() } else { -distances.sum() }

  last = readings.size - 1
  if last >= 0 {
    total_by_distances(distances[..last], readings[..last], origin, is_up)
  }
}

proof fn count_by_distances(
  distances: [Int],
  readings: [Int],
  origin: Int,
  is_up: Bool,
  level: Int,
) {
  require are_distances(distances, readings, origin, is_up)

  claim count_reaching(readings, level)
    == if is_up {
      count_reaching(distances, level - origin)
    } else {
      readings.size - count_reaching(distances, origin - level + 1)
    }

  last = readings.size - 1
  if last >= 0 {
    count_by_distances(distances[..last], readings[..last], origin, is_up, level)
  }
}

// One of a segment's bounds is true: the upper one if `is_up`, and otherwise the lower.
proof fn bound_is_true(
  whole: Segment,
  readings: [Int],
  from: Int,
  to: Int,
  question: Question,
  is_up: Bool,
) {
  require are_readings_of(whole, readings), 0 <= from < to <= whole.size()

  claim if is_up {
    answer(question, readings[from..to]) <= bounds_within(whole, to - from, question).at_most
  } else {
    answer(question, readings[from..to]) >= bounds_within(whole, to - from, question).at_least
  }

  origin = if is_up { whole.low } else { whole.high }
  limits = if is_up { Distances.above_low(whole) } else { Distances.below_high(whole) }
  distances = readings.map(reading => if is_up { reading - origin } else { origin - reading })
  total_by_distances(distances, readings, origin, is_up)

  // One distance is 0, which limits even a total that's unknown.
  if distances.find_where(each => each == 0) is some(nearest) {
    sum_bounds(distances.without(nearest), each => each, 0, limits.spread)
  }

  match question {
    :total => {
      none_total_more(limits, distances, from, to)
      total_by_distances(distances[from..to], readings[from..to], origin, is_up)
    }
    :count_above(level) => {
      none_reach_more(
        limits,
        distances,
        from,
        to,
        if is_up { level - origin } else { origin - level + 1 },
      )
      count_by_distances(distances[from..to], readings[from..to], origin, is_up, level)
    }
    :least | :greatest => {
      too_far = limits.largest_least(to - from) + 1
      least_is_what_all_reach(limits, to - from, too_far)
      none_reach_more(limits, distances, from, to, too_far)
      prove any i in 0..to - from { distances[from..to][i] < too_far }
    }
  }
}

// This is `combined`, for numbers of any size.
spec fn together(question: Question, a: Int, b: Int) -> Int {
  match question {
    :least => min(a, b)
    :greatest => max(a, b)
    :total | :count_above(_) => a + b
  }
}

proof fn answers_combine(question: Question, a: [Int], b: [Int]) {
  claim answer(question, a + b) == together(question, answer(question, a), answer(question, b))
}

// `after` is what `Stretch.bounds` makes of `before` at this segment.
spec fn is_next(
  asked: Stretch,
  done: Int,
  question: Question,
  before: Bounds<i128>,
  after: Bounds<i128>,
) -> Bool {
  require 0 <= done < asked.segments.size

  next = asked.segments[done]
  taken = min(next.end, asked.end) - max(next.start, asked.start)
  if taken <= 0 { return after == before }
  added = bounds_within(next, taken, question)
  after.at_least == together(question, before.at_least, added.at_least)
    and after.at_most == together(question, before.at_most, added.at_most)
}

// The bounds stay true as each segment is taken in.
proof fn bounds_stay_true(
  asked: Stretch,
  done: Int,
  question: Question,
  before: Bounds<i128>,
  after: Bounds<i128>,
) {
  require 0 <= done < asked.segments.size, is_next(asked, done, question, before, after)
  require are_true(asked, done, question, before.at_least, before.at_most)

  claim are_true(asked, done + 1, question, after.at_least, after.at_most)

  next = asked.segments[done]
  (from, to) = (max(asked.start, next.start) - next.start, min(asked.end, next.end) - next.start)
  prove every series: Series {
    if series_fits(asked.segments[..done + 1], series.readings) {
      after.at_least <= answer(question, asked.part_of(series.readings)) <= after.at_most
    }
  } by {
    (older, newer) =
      (Series { readings: series.readings[..next.start] }, series.readings[next.start..])
    series_extends(asked, done, older.readings, newer)
    if from < to {
      bound_is_true(next, newer, from, to, question, true)
      bound_is_true(next, newer, from, to, question, false)

      // The answer so far and this segment's give the answer for both.
      answers_combine(question, asked.part_of(older.readings), newer[from..to])
    }
  }
}

// What one more segment's readings add to a series, and to the stretch's part of it.
proof fn series_extends(asked: Stretch, done: Int, older: [Int], newer: [Int]) {
  require 0 <= done < asked.segments.size
  require older.size == asked.segments[done].start, newer.size == asked.segments[done].size()

  claim series_fits(asked.segments[..done + 1], older + newer)
    == (series_fits(asked.segments[..done], older) and are_readings_of(asked.segments[done], newer))
  claim {
    (from, to) = (max(asked.start - older.size, 0), min(asked.end - older.size, newer.size))
    asked.part_of(older + newer)
      == if from < to { asked.part_of(older) + newer[from..to] } else { asked.part_of(older) }
  }
}

// Readings for a segment whose answer is one of its bounds: the upper one if `is_up`.
spec fn extreme_readings(
  whole: Segment,
  from: Int,
  to: Int,
  question: Question,
  is_up: Bool,
) -> [Int] {
  opaque

  require 0 <= from < to <= whole.size()

  claim are_readings_of(whole, result)
  claim result.size == whole.size()
    and if is_up {
      answer(question, result[from..to]) >= bounds_within(whole, to - from, question).at_most
    } else {
      answer(question, result[from..to]) <= bounds_within(whole, to - from, question).at_least
    }

  origin = if is_up { whole.low } else { whole.high }
  limits = if is_up { Distances.above_low(whole) } else { Distances.below_high(whole) }
  match question {
    :total => {
      distances = furthest_example(limits, from, to, 0)
      readings = readings_at(whole, distances, is_up)
      proof total_by_distances(distances[from..to], readings[from..to], origin, is_up)
      readings
    }
    :count_above(level) => {
      distance = if is_up { level - origin } else { origin - level + 1 }
      distances = furthest_example(limits, from, to, min(max(distance, 0), limits.spread))
      readings = readings_at(whole, distances, is_up)
      proof count_by_distances(distances[from..to], readings[from..to], origin, is_up, level)
      prove count_reaching(distances[from..to], distance)
        >= limits.most_reaching(to - from, distance)
      readings
    }
    :least | :greatest => {
      distance = limits.largest_least(to - from)
      proof least_is_what_all_reach(limits, to - from, distance)
      distances = furthest_example(limits, from, to, distance)
      prove every each in distances[from..to] { each >= distance }
      readings = readings_at(whole, distances, is_up)
      prove readings[from..to][0] == if is_up { whole.high } else { whole.low }
      readings
    }
  }
}

// The readings that are these distances above a segment's low, or else below its high.
spec fn readings_at(whole: Segment, distances: [Int], is_up: Bool) -> [Int] {
  opaque

  require {
    limits = if is_up { Distances.above_low(whole) } else { Distances.below_high(whole) }
    limits.allow(distances) and distances.sum() == limits.total
  }

  claim are_readings_of(whole, result)
  claim are_distances(distances, result, if is_up { whole.low } else { whole.high }, is_up)

  origin = if is_up { whole.low } else { whole.high }
  readings = distances.map(distance => if is_up { origin + distance } else { origin - distance })
  proof total_by_distances(distances, readings, origin, is_up)
  readings
}

// Each bound stays the answer for some series as each segment is taken in.
proof fn bound_stays_reached(
  asked: Stretch,
  done: Int,
  question: Question,
  before: Bounds<i128>,
  after: Bounds<i128>,
  is_up: Bool,
) {
  require 0 <= done < asked.segments.size, is_next(asked, done, question, before, after)
  require is_reached(asked, done, question, if is_up { before.at_most } else { before.at_least })

  claim is_reached(asked, done + 1, question, if is_up { after.at_most } else { after.at_least })

  (earlier, later) = if is_up {
    (before.at_most, after.at_most)
  } else {
    (before.at_least, after.at_least)
  }

  next = asked.segments[done]
  (from, to) = (max(asked.start, next.start) - next.start, min(asked.end, next.end) - next.start)

  // If the stretch has none of this segment, any readings that fit it will do.
  newer = if from < to {
    extreme_readings(next, from, to, question, is_up)
  } else {
    extreme_readings(next, 0, 1, question, is_up)
  }

  prove every older: Series {
    if series_fits(asked.segments[..done], older.readings)
        and answer(question, asked.part_of(older.readings)) == earlier {
      is_reached(asked, done + 1, question, later)
    }
  } by {
    series_extends(asked, done, older.readings, newer)
    if from < to {
      bound_is_true(next, newer, from, to, question, is_up)

      // The answer so far and this segment's give the answer for both.
      answers_combine(question, asked.part_of(older.readings), newer[from..to])
    }

    // The series that reached the earlier bound reaches the later one, given these readings next.
    prove answer(question, asked.part_of(older.readings + newer)) == later
  }
}
