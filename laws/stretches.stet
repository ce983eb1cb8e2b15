// The true answer about a stretch is within its bounds.
part of proved

// Whatever is asked about a stretch, the true answer is within the bounds. The conditions are what
// `summarize` and `resume` claim of their results.
pub proof fn truth_is_within_bounds(
  summary: Summary,
  readings: [Int],
  start: Int,
  end: Int,
  level: Int,
) {
  require series_fits(summary.segments, readings), 0 <= start < end <= readings.size

  spec asked = readings[start..end]

  claim asked.min() is some(least) and is_within(least, summary.stretch(start, end).least())
  claim asked.max() is some(greatest)
    and is_within(greatest, summary.stretch(start, end).greatest())
  claim is_within(
    asked.count(reading => reading >= level),
    summary.stretch(start, end).count_above(level),
  )
  claim {
    total = summary.stretch(start, end).total()
    total.at_least <= asked.sum() <= total.at_most
  }

  claim {
    mean = summary.stretch(start, end).mean()
    mean.at_least * (end - start) <= asked.sum() <= mean.at_most * (end - start)
  }

  // A stretch's claims are about every `Series`, so this names the one to apply them to.
  series = Series { readings }
  prove series_fits(summary.segments, series.readings)
}

spec fn is_within(answer: Int, bounds: Bounds<Int>) -> Bool {
  bounds.at_least <= answer <= bounds.at_most
}

// A summary that was resumed can be asked about.
pub fn asked_after_resuming() -> Summary {
  readings = [0, 9, 2, 4]
  summary = resume(summarize(1, readings[..3]), readings)

  // This call only shows that the law's conditions are met.
  proof truth_is_within_bounds(summary, readings, start: 0, end: 4, level: 3)

  summary
}
