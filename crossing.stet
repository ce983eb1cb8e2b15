// Works out from the segments alone where a series crossed a level.
part of plateaus

// A series crosses a level at a position if that reading and the one before it are on different
// sides of the level. A reading that equals the level counts as above it.
pub type Crossing =
  // It went from below the level to above it, at exactly this position.
  | rise(Int)
  // It went from above the level to below it, at exactly this position.
  | fall(Int)
  // It crossed at least once at a position from `first` to `last`, including both.
  | within(first: Int, last: Int)

// The earliest position at which this crossing may be.
pub fn Crossing.first(self) -> Int {
  claim self == :rise(result) or self == :fall(result) or self is :within(at, _) and at == result

  match self {
    :rise(at) | :fall(at) | :within(at, _) => at
  }
}

// The latest position at which this crossing may be.
pub fn Crossing.last(self) -> Int {
  claim self == :rise(result) or self == :fall(result) or self is :within(_, at) and at == result

  match self {
    :rise(at) | :fall(at) | :within(_, at) => at
  }
}

// Where a segment's readings are, relative to a level.
type Side = below | above | both

// Lists every place where the series may have crossed the level, from the oldest to the newest.
// The places don't overlap, each has at least one crossing, and there are none anywhere else.
pub fn Summary.crossings(self, level: Int) -> List<Crossing> {
  claim terminates
  claim every i in 1..result.size { result[i - 1].last() < result[i].first() }
  claim are_reports(result, @segments, level)

  // Where neighbors are wholly on opposite sides, the crossing is exact and has its direction.
  claim every i in 1..@segments.size {
    (older, newer) = (@segments[i - 1], @segments[i])
    (if older.high < level <= newer.low { result.has(:rise(newer.start)) })
      and if newer.high < level <= older.low { result.has(:fall(newer.start)) }
  }

  // Only a segment that's on both sides gives a `within`, which reaches no further than its edges.
  claim every crossing in result {
    if crossing is :within(first, last) {
      any each in @segments {
        straddles(each, level)
          and each.start <= first <= each.start + 1
          and each.end - 1 <= last <= each.end
      }
    }
  }

  // The edge between two such segments ends the older one's `within`.
  claim every i in 1..@segments.size {
    if straddles(@segments[i - 1], level) and straddles(@segments[i], level) {
      any crossing in result { crossing is :within(_, last) and last == @segments[i].start }
    }
  }

  var found = List<Crossing>()
  for index in 0..@segments.size {
    // The latest place only reaches this segment's start if the one before is on both sides.
    invariant if found.last() is some(latest) {
      index > 0
        and latest.last()
          < @segments[index - 1].end + Int(side_of(@segments[index - 1], level) == :both)
    }

    if crossing_at(@segments, index, level) is some(crossing) { found.push(crossing) }
  }

  found
}

// The place, if any, that the segment at this index reports.
internal fn crossing_at(segments: [Segment], index: Int, level: Int) -> Crossing? {
  proved require 0 <= index < segments.size

  current = segments[index]
  previous: Side? = if index > 0 { side_of(segments[index - 1], level) } else { none }
  match side_of(current, level) {
    :above => if previous == :below { :rise(current.start) } else { none }
    :below => if previous == :above { :fall(current.start) } else { none }
    :both => {
      // Its first and last readings could be on either side, so the series may also have crossed on
      // the way in or out. If two such segments meet, the older one reports their shared edge.
      first = if previous is none or previous == :both { current.start + 1 } else { current.start }
      last = if index == segments.size - 1 { current.end - 1 } else { current.end }
      :within(first, last)
    }
  }
}

fn side_of(segment: Segment, level: Int) -> Side {
  if segment.high < level { :below } else if segment.low >= level { :above } else { :both }
}

// The segment has a reading on each side of the level.
spec fn straddles(segment: Segment, level: Int) -> Bool { segment.low < level <= segment.high }

// `found` holds what the segments report, and nothing else. proved.stet shows what that means for
// the readings.
spec fn are_reports(found: [Crossing], segments: [Segment], level: Int) -> Bool {
  (every crossing in found {
    any index in 0..segments.size { crossing_at(segments, index, level) == crossing }
  })
    and every index in 0..segments.size {
      if crossing_at(segments, index, level) is some(crossing) { found.has(crossing) }
    }
}
