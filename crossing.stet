// Works out from the segments alone where a series crossed a level.
part of plateaus

// A series crosses a level at a position if that reading and the one before it are on different
// sides of the level. A reading that equals the level counts as above it.
pub type Crossing =
  // It went from below the level to above it, at exactly this position.
  | rise(Int)
  // It went from above the level to below it, at exactly this position.
  | fall(Int)
  // It crossed at least once at a position from `first` to `last`, including both.
  | within(first: Int, last: Int)

// Where a segment's readings are, relative to a level.
type Side = below | above | both

// Lists every place where the series may have crossed the level, from the oldest to the newest.
// The places don't overlap, each has at least one crossing, and there are none anywhere else.
pub fn Summary.crossings(self, level: Int) -> List<Crossing> {
  var found = List<Crossing>()
  for index in 0..@segments.size {
    if crossing_at(@segments, index, level) is some(crossing) { found.push(crossing) }
  }

  found
}

// The place, if any, that the segment at this index reports.
fn crossing_at(segments: [Segment], index: Int, level: Int) -> Crossing? {
  proved require 0 <= index < segments.size

  current = segments[index]
  previous: Side? = if index > 0 { side_of(segments[index - 1], level) } else { none }
  match side_of(current, level) {
    :above => if previous == :below { :rise(current.start) } else { none }
    :below => if previous == :above { :fall(current.start) } else { none }
    :both => {
      // Its first and last readings could be on either side, so the series may also have crossed on
      // the way in or out. If two such segments meet, the older one reports their shared edge.
      first = if previous is none or previous == :both { current.start + 1 } else { current.start }
      last = if index == segments.size - 1 { current.end - 1 } else { current.end }
      :within(first, last)
    }
  }
}

fn side_of(stretch: Segment, level: Int) -> Side {
  if stretch.high < level { :below } else if stretch.low >= level { :above } else { :both }
}
