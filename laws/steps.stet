// Steps that stand out from the noise keep their positions.
part of proved

// Reading `at` is on plateau number `plateau[at]`. There are at most `most` plateaus, one after
// another, and readings on the same one differ by at most `noise`.
spec fn has_plateaus(readings: [Int], plateau: [Int], most: Int, noise: Int) -> Bool {
  plateau.size == readings.size
    and (every number in plateau { 0 <= number < most })
    and every i in 0..readings.size {
      every j in i..readings.size {
        plateau[i] <= plateau[j]
          and if plateau[i] == plateau[j] { (readings[i] - readings[j]).abs() <= noise }
      }
    }
}

// Wherever a plateau ends, the series jumps by more than the noise.
spec fn has_clear_steps(readings: [Int], plateau: [Int], noise: Int) -> Bool {
  plateau.size == readings.size and every at in 1..readings.size {
    plateau[at] == plateau[at - 1] or (readings[at] - readings[at - 1]).abs() > noise
  }
}

// If the budget has a segment for each plateau, and every step is larger than the noise of the
// noisiest one, then however long they are, every step keeps its exact position, and no segment is
// wider than the noise.
pub fn summarize_steps(budget: Budget, readings: [Int], plateau: [Int], noise: Int) -> Summary {
  proved require has_plateaus(readings, plateau, budget, noise)
  proved require has_clear_steps(readings, plateau, noise)

  claim succeeds and result.count() == readings.size
  claim succeeds and series_fits(result.segments, readings)
  claim succeeds and every segment in result.segments { segment.high - segment.low <= noise }
  claim succeeds and every at in 1..readings.size {
    if plateau[at] != plateau[at - 1] {
      any segment in result.segments { segment.start == at }
    }
  }

  var summary = Summary.new(budget)
  for at, reading in readings {
    invariant summary.budget == budget and summary.count() == at
    invariant every segment in summary.segments { span_fits(segment, readings) }

    // One segment over budget is more segments than plateaus, so some pair is on one plateau. The
    // pair that's merged is no wider than that one.
    invariant every segment in summary.segments { segment.high - segment.low <= noise }

    spec arrived = with_arrival(summary.segments, reading)
    prove if arrived.size > budget {
      any pair in 0..budget { combined_spread(arrived, pair) <= noise }
    } by {
      climbs_a_plateau_each(arrived, readings, plateau, budget, noise, budget)
    }

    add_next(edit summary, readings)
    proof stays_within_noise(arrived, summary.segments, noise)
  }

  prove every at in 1..readings.size {
    if plateau[at] != plateau[at - 1] {
      any segment in summary.segments { segment.start == at }
    }
  } by {
    covered_once(summary, at)
  }

  summary
}

// The steps go both ways, and are one more than the noise.
pub fn barely_clear_steps() -> Summary {
  (readings, plateau) = ([-2, 0, -2, 1, 3, 0], [0, 0, 0, 1, 1, 2])
  summarize_steps(budget: 3, readings, plateau, noise: 2)
}

// While no pair is within the noise, each segment is on a later plateau than the one before it.
proof fn climbs_a_plateau_each(
  segments: [Segment],
  readings: [Int],
  plateau: [Int],
  most: Int,
  noise: Int,
  index: Int,
) {
  require has_plateaus(readings, plateau, most, noise), has_clear_steps(readings, plateau, noise)
  require is_unbroken(segments), 0 <= index < segments.size
  require every segment in segments {
    span_fits(segment, readings) and segment.high - segment.low <= noise
  }

  claim plateau[segments[index].start] >= index
    or any pair in 0..index { combined_spread(segments, pair) <= noise }

  if index > 0 {
    climbs_a_plateau_each(segments, readings, plateau, most, noise, index - 1)
  }
}

// If some pair is within the noise, then so is the tightest pair, which is the one that's merged.
proof fn stays_within_noise(arrived: [Segment], after: [Segment], noise: Int) {
  require every segment in arrived { segment.high - segment.low <= noise }
  require after == arrived
    or (any pair in 0..arrived.size - 1 { combined_spread(arrived, pair) <= noise })
      and any at in 0..arrived.size - 1 {
        is_tightest(arrived, at) and is_merge(arrived, at, after)
      }

  claim every segment in after { segment.high - segment.low <= noise }
}

// With two segments for each plateau, less one, it doesn't matter how small some steps are. No
// segment is wider than the noise, so each jump that's larger than the noise keeps its position.
pub fn summarize_with_spare_room(
  budget: Budget,
  readings: [Int],
  plateau: [Int],
  most: Int,
  noise: Int,
) -> Summary {
  proved require has_plateaus(readings, plateau, most, noise), budget >= 2 * most - 1

  claim succeeds and every segment in result.segments { segment.high - segment.low <= noise }
  claim succeeds and every at in 1..readings.size {
    if (readings[at] - readings[at - 1]).abs() > noise {
      any segment in result.segments { segment.start == at }
    }
  }

  var summary = Summary.new(budget)
  for at, reading in readings {
    invariant summary.budget == budget and summary.count() == at
    invariant every segment in summary.segments { span_fits(segment, readings) }

    // One segment over budget is two for each plateau, so some pair has no step anywhere in it.
    invariant every segment in summary.segments { segment.high - segment.low <= noise }

    spec arrived = with_arrival(summary.segments, reading)
    prove if arrived.size > budget {
      any pair in 0..budget { combined_spread(arrived, pair) <= noise }
    } by {
      climbs_a_plateau_each_pair(arrived, readings, plateau, most, noise, most)
    }

    add_next(edit summary, readings)
    proof stays_within_noise(arrived, summary.segments, noise)
  }

  prove every at in 1..readings.size {
    if (readings[at] - readings[at - 1]).abs() > noise {
      any segment in summary.segments { segment.start == at }
    }
  } by {
    covered_once(summary, at)
  }

  summary
}

// Both steps are within the noise, and a budget of 4 isn't enough, as plateaus.tests shows.
pub fn barely_enough_room() -> Summary {
  (readings, plateau) = ([0, 20, 30, 50, 30, 20, 0], [0, 0, 1, 1, 1, 2, 2])
  summarize_with_spare_room(budget: 5, readings, plateau, most: 3, noise: 20)
}

// Take the segments two at a time. While no such pair is within the noise, each ends on a later
// plateau than the one before it.
proof fn climbs_a_plateau_each_pair(
  segments: [Segment],
  readings: [Int],
  plateau: [Int],
  most: Int,
  noise: Int,
  pairs: Int,
) {
  require has_plateaus(readings, plateau, most, noise)
  require is_unbroken(segments), 1 <= pairs, 2 * pairs <= segments.size
  require every segment in segments { span_fits(segment, readings) }

  claim plateau[segments[2 * pairs - 1].end - 1] >= pairs
    or any pair in 0..2 * pairs - 1 { combined_spread(segments, pair) <= noise }

  if pairs > 1 {
    climbs_a_plateau_each_pair(segments, readings, plateau, most, noise, pairs - 1)
  }
}
