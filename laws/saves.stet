// A summary that any version saved carries on truthfully.
part of proved

// A summary that's saved is never refused or changed when it's read back.
pub proof fn reads_back(summary: Summary) {
  claim bytes.try_decode<Summary>(bytes.encode(summary)) == summary
  claim json.try_decode<Summary>(json.encode(summary)) == summary
}

// The segment's total, if it's known, is the sum of the readings in its span.
spec fn has_no_wrong_total(segment: Segment, readings: [Int]) -> Bool {
  segment.total() is none or has_exact_total(segment, readings)
}

// Where a segment from an earlier version's save is given a total, it's the right one.
pub proof fn settled_total_is_exact(segment: Segment, readings: [Int]) {
  require fits(segment, readings), segment.recorded_total is none

  claim has_no_wrong_total(segment, readings)

  sum_bounds(readings[segment.start..segment.end], each => each, segment.low, segment.high)
}

// Any version saved a summary of the first readings, and this one adds the rest. No total is wrong,
// and one is unknown only if its segment has taken in one that was unknown in the save.
pub fn resume(saved: Summary, readings: [Int]) -> Summary {
  proved require every segment in saved.segments { was_saved_from(segment, readings) }

  claim terminates
  claim never panics
  claim succeeds and result.count() == readings.size
  claim succeeds and every segment in result.segments {
    fits(segment, readings) and has_no_wrong_total(segment, readings)
  }

  claim succeeds and every segment in result.segments {
    segment.total() is not none or includes_unknown(segment, saved)
  }

  prove every segment in saved.segments { has_no_wrong_total(segment, readings) } by {
    if segment.recorded_total is none { settled_total_is_exact(segment, readings) }
  }

  var summary = copy saved
  for at in saved.count()..readings.size {
    invariant summary.count() == at
    invariant every segment in summary.segments { fits(segment, readings) }
    invariant every segment in summary.segments { has_no_wrong_total(segment, readings) }
    invariant every segment in summary.segments {
      segment.total() is not none or includes_unknown(segment, saved)
    }

    summary.add(readings[at])
  }

  summary
}

// A summary can be resumed, and an earlier version's segment would do too.
pub fn resumed_midway() -> Summary {
  readings = [0, 9, 2, 4]
  holds(proof_only(was_saved_from(Segment { start: 0, end: 3, low: 0, high: 9 }, readings)))
  resume(summarize(1, readings[..3]), readings)
}

// The segment describes these readings, with their total or, from an earlier version, without it.
spec fn was_saved_from(segment: Segment, readings: [Int]) -> Bool {
  fits(segment, readings) and (segment.recorded_total is none or has_exact_total(segment, readings))
}

spec fn includes_unknown(segment: Segment, saved: Summary) -> Bool {
  any each in saved.segments {
    each.total() is none and segment.start <= each.start and each.end <= segment.end
  }
}
