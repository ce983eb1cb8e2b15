// The segments describe the readings truthfully.
part of proved

// Any series fits its segments, which know their totals and use as much of the budget as they can.
pub fn summarize(budget: Budget, readings: [Int]) -> Summary {
  claim succeeds and result.count() == readings.size
  claim succeeds and result.segments.size == min(budget, readings.size)
  claim succeeds and series_fits(result.segments, readings)
  claim succeeds and every segment in result.segments { segment.total() is not none }

  var summary = Summary.new(budget)
  for at in 0..readings.size {
    invariant summary.budget == budget and summary.count() == at
    invariant every segment in summary.segments { segment.total() is not none }

    // A new segment fits its one reading, and merging two that fit makes one that fits.
    invariant every segment in summary.segments { span_fits(segment, readings) }

    add_next(edit summary, readings)
  }

  summary
}

// Adds the next reading of a series, which goes on fitting. Each law that adds readings calls this.
fn add_next(edit summary: Summary, readings: [Int]) {
  proved require summary.count() < readings.size
  proved require every segment in summary.segments { span_fits(segment, readings) }

  claim succeeds and every segment in summary.segments { span_fits(segment, readings) }

  reading = readings[summary.count()]
  spec arrived = with_arrival(summary.segments, reading)
  summary.add(reading)

  prove every at in 0..arrived.size - 1 {
    if is_merge(arrived, at, summary.segments) {
      every segment in summary.segments { span_fits(segment, readings) }
    }
  } by {
    merge_keeps_fit(arrived, at, summary.segments, readings)
  }
}

// A series that fits two neighbors fits the segment that they're merged into.
proof fn merge_keeps_fit(before: [Segment], at: Int, after: [Segment], readings: [Int]) {
  require 0 <= at < before.size - 1, is_unbroken(before), is_merge(before, at, after)
  require every segment in before { span_fits(segment, readings) }

  claim every segment in after { span_fits(segment, readings) }

  (older, newer) = (before[at], before[at + 1])
  prove readings[older.start..newer.end]
    == readings[older.start..older.end] + readings[newer.start..newer.end]
}

// Each position that has been given out is in exactly one segment.
pub proof fn covered_once(summary: Summary, position: Int) {
  require 0 <= position < summary.count()

  claim any segment in summary.segments { segment.start <= position < segment.end }
  claim every i, older in summary.segments {
    every j in i + 1..summary.segments.size { older.end <= summary.segments[j].start }
  }
}

// Using the level in place of a reading is never wrong by more than the error bound.
pub proof fn level_is_close(segment: Segment, reading: Int) {
  require segment.low <= reading <= segment.high

  claim segment.level() - segment.error_bound()
    <= reading
    <= segment.level() + segment.error_bound()
}
