// The segments describe the readings truthfully.
part of proved

// The segment's low and high are the least and the greatest of the readings in its span.
spec fn fits(segment: Segment, readings: [Int]) -> Bool {
  segment.end <= readings.size
    and (every at in segment.start..segment.end { segment.low <= readings[at] <= segment.high })
    and (any at in segment.start..segment.end { readings[at] == segment.low })
    and (any at in segment.start..segment.end { readings[at] == segment.high })
}

// The segment's total is known, and is the sum of the readings in its span.
spec fn has_exact_total(segment: Segment, readings: [Int]) -> Bool {
  segment.end <= readings.size
    and segment.total() is some(total)
    and total == readings[segment.start..segment.end].sum()
}

// Any series is described truthfully, and uses as much of the budget as it can.
pub fn summarize(budget: Budget, readings: [Int]) -> Summary {
  claim succeeds and result.count() == readings.size
  claim succeeds and result.segments.size == min(budget, readings.size)
  claim succeeds and every segment in result.segments { fits(segment, readings) }
  claim succeeds and every segment in result.segments { has_exact_total(segment, readings) }

  var summary = Summary.new(budget)
  for at, reading in readings {
    invariant summary.budget == budget and summary.count() == at
    invariant every segment in summary.segments { has_exact_total(segment, readings) }

    // A new segment fits its one reading, and merging two that fit makes one that fits.
    invariant every segment in summary.segments { fits(segment, readings) }

    summary.add(reading)
  }

  summary
}

// Each position that has been given out is in exactly one segment.
pub proof fn covered_once(summary: Summary, position: Int) {
  require 0 <= position < summary.count()

  claim any segment in summary.segments { segment.start <= position < segment.end }
  claim every i, older in summary.segments {
    every j in i + 1..summary.segments.size { older.end <= summary.segments[j].start }
  }
}

// Using the level in place of a reading is never wrong by more than the error bound.
pub proof fn level_is_close(segment: Segment, reading: Int) {
  require segment.low <= reading <= segment.high

  claim segment.level() - segment.error_bound()
    <= reading
    <= segment.level() + segment.error_bound()
}
