// What it means for readings to fit a segment. The claims about stretches and the laws in laws/ are
// all written in these terms.
part of plateaus

// Any series at all, even one that's too long for a list in memory.
pub spec data Series { readings: List<Int> }

// These readings fit the segment. They have its size, its low as their least, its high as their
// greatest, and its total if that's known.
pub spec fn are_readings_of(whole: Segment, readings: [Int]) -> Bool {
  are_readings_ignoring_total(whole, readings)
    and if whole.total() is some(total) { readings.sum() == total }
}

// This much is all that an earlier version's save says about a segment's readings.
internal spec fn are_readings_ignoring_total(whole: Segment, readings: [Int]) -> Bool {
  readings.size == whole.end - whole.start
    and (every reading in readings { whole.low <= reading <= whole.high })
    and (any reading in readings { reading == whole.low })
    and (any reading in readings { reading == whole.high })
}

// The part of the series that's in the segment's span fits it.
internal spec fn span_fits(whole: Segment, series: [Int]) -> Bool {
  whole.end <= series.size and are_readings_of(whole, series[whole.start..whole.end])
}

// The series fits every segment, and ends where they do.
pub spec fn series_fits(segments: [Segment], series: [Int]) -> Bool {
  series.size == end_of(segments) and every each in segments { span_fits(each, series) }
}
