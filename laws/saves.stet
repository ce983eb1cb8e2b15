// A summary that any version saved carries on truthfully.
part of proved

// A summary that's saved is never refused or changed when it's read back.
pub proof fn reads_back(summary: Summary) {
  claim bytes.try_decode<Summary>(bytes.encode(summary)) == summary
  claim json.try_decode<Summary>(json.encode(summary)) == summary
}

// Where a segment from an earlier version's save is given a total, it's the right one. So its
// readings fit it, as `resume` requires.
pub proof fn settled_total_is_exact(segment: Segment, readings: [Int]) {
  require are_readings_ignoring_total(segment, readings), segment.recorded_total is none

  claim are_readings_of(segment, readings)

  sum_bounds(readings, each => each, segment.low, segment.high)
}

// Any version saved a summary of the first readings, and this one adds the rest. No total is wrong,
// and one is unknown only if its segment has taken in one that was unknown in the save.
pub fn resume(saved: Summary, readings: [Int]) -> Summary {
  proved require every segment in saved.segments { span_fits(segment, readings) }

  claim terminates
  claim never panics
  claim succeeds and result.count() == readings.size
  claim succeeds and series_fits(result.segments, readings)
  claim succeeds and every segment in result.segments {
    segment.total() is not none or includes_unknown(segment, saved)
  }

  var summary = copy saved
  for at in saved.count()..readings.size {
    invariant summary.count() == at
    invariant every segment in summary.segments { span_fits(segment, readings) }
    invariant every segment in summary.segments {
      segment.total() is not none or includes_unknown(segment, saved)
    }

    add_next(edit summary, readings)
  }

  summary
}

// A summary can be resumed, and an earlier version's segment would do too.
pub fn resumed_midway() -> Summary {
  readings = [0, 9, 2, 4]
  holds(proof_only(span_fits(Segment { start: 0, end: 3, low: 0, high: 9 }, readings)))
  resume(summarize(1, readings[..3]), readings)
}

// The segment covers one whose total was unknown in the save.
spec fn includes_unknown(segment: Segment, saved: Summary) -> Bool {
  any each in saved.segments {
    each.total() is none and segment.start <= each.start and each.end <= segment.end
  }
}
