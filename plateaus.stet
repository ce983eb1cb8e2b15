// Describes an endless series of readings as a fixed number of flat segments.
//
// Each reading starts a new segment. If that exceeds the budget, the two neighbors with the
// smallest combined spread are merged, so quiet periods shrink to one entry and steps survive.

pub module

must not panic

import bytes { Bytes }
import json { Json }
import ./distances {
  Distances, count_reaching, furthest_example, least_is_what_all_reach, none_reach_more,
  none_total_more,
}
import ./segment { equal_readings, joined, joined_spread, max_count }

part crossing, fitting, held, stretch, proofs/held, proofs/stretch

pub type Segment = segment.Segment

// The most segments that a summary may keep.
pub type Budget = Int where it >= 1

// All the readings so far, as segments from the oldest to the newest.
pub type Summary { pub readonly budget: Budget, pub readonly segments: List<Segment> }
  claim @segments.size <= @budget
  claim is_unbroken(@segments)
  claim @segments.size == @budget or is_unmerged(@segments)

// A summary has to outlast the device's restarts. One that's read is tested against the claims.
pub Summary is Bytes, Json

// A summary can number at most 2^63 - 1 readings.
pub data Full {}

Full is Shown {
  fn text(self) -> Text { "the summary has no position left for another reading" }
}

pub fn Summary.new(budget: Budget) -> Summary {
  claim result.budget == budget and result.segments.is_empty()

  Summary { budget, segments: [] }
}

// The number of readings so far, which is also the position that the next one will get.
pub fn Summary.count(self) -> Int { @segments.last()?.end else 0 }

// Records the next reading. It takes time in proportion to the number of segments.
pub fn Summary.add(edit self, reading: Int) fails Full {
  spec position = (old self).count()

  claim terminates
  claim fails == (position == Int.max_value())
  claim if fails { identical(self, old self) } else { @count() == position + 1 }
  claim @budget == old @budget
  claim if succeeds {
    // This spells out the new segment, so that it checks the one that `equal_readings` makes.
    arrived = old @segments + [
      Segment {
        start: position,
        end: position + 1,
        low: reading,
        high: reading,
        recorded_total: reading,
      },
    ]
    if arrived.size <= @budget {
      @segments == arrived
    } else {
      any at in 0..arrived.size - 1 {
        is_tightest(arrived, at) and is_merge(arrived, at, @segments)
      }
    }
  }

  start = @count()
  if start == max_count { fail Full {} }
  newest = equal_readings(start, 1, reading)
  if @segments.size < @budget {
    // A list that's left to itself doubles, which could take it far past the budget.
    capacity = min(1 << @segments.size.bit_width(), @budget)
    @segments.reserve_exact(capacity - @segments.size)
    @segments.push(newest)
    return
  }

  // The merge comes before the push, so that the list never needs room for an extra segment.
  at = tightest_pair(@segments, newest)
  if at == @segments.size - 1 {
    @segments[at] = joined(@segments[at], newest)
  } else {
    @segments[at] = joined(@segments[at], @segments[at + 1])
    _ = @segments.remove(at + 1)
    @segments.push(newest)
  }
}

// Finds the neighbors to merge, with `newest` as the last segment, and returns the index of the
// older one.
fn tightest_pair(segments: [Segment], newest: Segment) -> Int {
  spec arrived = segments + [newest]

  proved require segments.size >= 1 and is_unbroken(arrived)

  claim 0 <= result < segments.size and is_tightest(arrived, result)

  last = segments.size - 1
  var best = last, least = joined_spread(segments[last], newest)
  for at in reverse 0..last {
    invariant at <= best <= last and least == combined_spread(arrived, best)

    spread = joined_spread(segments[at], segments[at + 1])
    if spread <= least { (best, least) = (at, spread) }
  }

  best
}

// The claims above, and the proofs that rest on them, are written in terms of these definitions.

// The position after the last one that the segments cover.
spec fn end_of(segments: [Segment]) -> Int { segments.last()?.end else 0 }

// The first segment starts at 0, and each of the others starts where the one before it ends.
pub spec fn is_unbroken(segments: [Segment]) -> Bool {
  every i, each in segments {
    each.start == if i == 0 { 0 } else { segments[i - 1].end }
  }
}

// Each segment holds just one reading.
pub spec fn is_unmerged(segments: [Segment]) -> Bool {
  every each in segments { each.end - each.start == 1 }
}

// A proof's Ints have no limit. The package's own proofs infer this range wherever a reading is put
// in a segment, but a user's claim about `add_held` needs it to be stated (test/claims.sh).
// Use it only there: with it on every reading in proofs/held.stet, `stet add` refused the package.
internal type Reading = Int where Int.min_value() <= it <= Int.max_value()

// The segments, and then this reading in one of its own, before any merge.
internal spec fn with_arrival(segments: [Segment], reading: Reading) -> [Segment] {
  require end_of(segments) < max_count

  segments + [equal_readings(end_of(segments), 1, reading)]
}

// The spread of the pair at `at` and `at + 1`: the furthest that either's high is above either's
// low.
pub spec fn combined_spread(segments: [Segment], at: Int) -> Int {
  require 0 <= at < segments.size - 1

  (a, b) = (segments[at], segments[at + 1])
  max(max(a.high - a.low, a.high - b.low), max(b.high - a.low, b.high - b.low))
}

// No pair has a smaller combined spread than the one at `at`, and no older pair has an equal one.
pub spec fn is_tightest(segments: [Segment], at: Int) -> Bool {
  require 0 <= at < segments.size - 1

  every other in 0..segments.size - 1 {
    if other < at {
      combined_spread(segments, other) > combined_spread(segments, at)
    } else {
      combined_spread(segments, other) >= combined_spread(segments, at)
    }
  }
}

// `after` is `before` with the pair at `at` made into one segment, and nothing else changed.
pub spec fn is_merge(before: [Segment], at: Int, after: [Segment]) -> Bool {
  require 0 <= at < before.size - 1

  after.size == before.size - 1
    and (every i in 0..at { after[i] == before[i] })
    and (every i in at + 1..after.size { after[i] == before[i + 1] })
    and after[at].start == before[at].start
    and after[at].end == before[at + 1].end
    and after[at].low == min(before[at].low, before[at + 1].low)
    and after[at].high == max(before[at].high, before[at + 1].high)
    and if before[at].total() is some(older) and before[at + 1].total() is some(newer) {
      after[at].total() is some(total) and total == older + newer
    } else {
      after[at].total() is none
    }
}
