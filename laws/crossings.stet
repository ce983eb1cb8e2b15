// The crossings that are reported are the ones that the series has.
part of proved

// This reading and the one before it are on different sides of the level.
spec fn crosses_at(readings: [Int], at: Int, level: Int) -> Bool {
  1 <= at < readings.size and (readings[at - 1] < level) != (readings[at] < level)
}

spec fn includes(crossing: Crossing, position: Int) -> Bool {
  match crossing {
    :rise(at) | :fall(at) => position == at
    :within(first, last) => first <= position <= last
  }
}

// The series does what this crossing says that it did.
spec fn is_real(crossing: Crossing, readings: [Int], level: Int) -> Bool {
  match crossing {
    :rise(at) => crosses_at(readings, at, level) and readings[at] >= level
    :fall(at) => crosses_at(readings, at, level) and readings[at] < level
    :within(first, last) => 1 <= first
      and last < readings.size
      and any at in first..=last { crosses_at(readings, at, level) }
  }
}

// No crossing is left out, and each place that's reported has one.
pub fn find_crossings(budget: Budget, readings: [Int], level: Int) -> List<Crossing> {
  claim succeeds and every at in 1..readings.size {
    if crosses_at(readings, at, level) {
      any crossing in result { includes(crossing, at) }
    }
  }

  claim succeeds and every crossing in result { is_real(crossing, readings, level) }

  summary = summarize(budget, readings)
  found = summary.crossings(level)

  prove every at in 1..readings.size {
    if crosses_at(readings, at, level) {
      any crossing in found { includes(crossing, at) }
    }
  } by {
    some_segment_reports(summary, readings, level, at)
  }

  prove every index in 0..summary.segments.size {
    if crossing_at(summary.segments, index, level) is some(crossing) {
      is_real(crossing, readings, level)
    }
  } by {
    report_is_real(summary, readings, level, index)
  }

  found
}

// A crossing is reported by the segment that it's in, or by the one before that.
proof fn some_segment_reports(summary: Summary, readings: [Int], level: Int, at: Int) {
  require series_fits(summary.segments, readings), crosses_at(readings, at, level)

  claim any index in 0..summary.segments.size {
    crossing_at(summary.segments, index, level) is some(crossing) and includes(crossing, at)
  }

  covered_once(summary, at)
  if summary.segments.find_where(segment => segment.start <= at < segment.end) is some(index) {
    prove (crossing_at(summary.segments, index, level) is some(own) and includes(own, at))
      or (index > 0
        and crossing_at(summary.segments, index - 1, level) is some(previous)
        and includes(previous, at))
  }
}

proof fn report_is_real(summary: Summary, readings: [Int], level: Int, index: Int) {
  require series_fits(summary.segments, readings), 0 <= index < summary.segments.size

  claim if crossing_at(summary.segments, index, level) is some(crossing) {
    is_real(crossing, readings, level)
  }
}

// Every reading on this plateau is below the level.
spec fn is_below(readings: [Int], plateau: [Int], number: Int, level: Int) -> Bool {
  plateau.size == readings.size and every at, reading in readings {
    if plateau[at] == number { reading < level }
  }
}

// Every reading on this plateau is above the level, or equal to it.
spec fn is_above(readings: [Int], plateau: [Int], number: Int, level: Int) -> Bool {
  plateau.size == readings.size and every at, reading in readings {
    if plateau[at] == number { reading >= level }
  }
}

// With clear steps and a segment for each plateau, a step from one side of the level to the other
// comes back as an exact rise or fall. Only a level inside a plateau's noise gives a `within`.
pub fn find_step_crossings(
  budget: Budget,
  readings: [Int],
  plateau: [Int],
  noise: Int,
  level: Int,
) -> List<Crossing> {
  proved require has_plateaus(readings, plateau, budget, noise)
  proved require has_clear_steps(readings, plateau, noise)

  claim succeeds and every at in 1..readings.size {
    if is_below(readings, plateau, plateau[at - 1], level)
        and is_above(readings, plateau, plateau[at], level) {
      result.has(:rise(at))
    }
  }

  claim succeeds and every at in 1..readings.size {
    if is_above(readings, plateau, plateau[at - 1], level)
        and is_below(readings, plateau, plateau[at], level) {
      result.has(:fall(at))
    }
  }

  // A `within` stays on one plateau and its two edges, and that plateau is on both sides.
  claim succeeds and every crossing in result {
    if crossing is :within(first, last) {
      1 <= first <= last < readings.size
        and (every at in first..last { plateau[at] == plateau[first] })
        and not is_below(readings, plateau, plateau[first], level)
        and not is_above(readings, plateau, plateau[first], level)
    }
  }

  summary = summarize_steps(budget, readings, plateau, noise)

  // A segment that's no wider than the noise has no clear step inside it.
  prove every segment in summary.segments {
    every at in segment.start..segment.end { plateau[at] == plateau[segment.start] }
  }

  // So a segment is on the same side of the level as its plateau.
  prove every segment in summary.segments {
    (if is_below(readings, plateau, plateau[segment.start], level) { segment.high < level })
      and if is_above(readings, plateau, plateau[segment.start], level) { segment.low >= level }
  }

  summary.crossings(level)
}

// The steps go both ways and are one more than the noise, and a plateau touches the level.
pub fn barely_clear_crossings() -> List<Crossing> {
  (readings, plateau) = ([-2, 0, -2, 1, 3, 0], [0, 0, 0, 1, 1, 2])
  holds(proof_only(is_below(readings, plateau, 0, 1) and is_above(readings, plateau, 1, 1)))
  find_step_crossings(budget: 3, readings, plateau, noise: 2, level: 1)
}
