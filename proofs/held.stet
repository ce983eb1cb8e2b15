// Why a held reading's merges can all be made in one pass. Once the budget is used, adding singly
// has two stages: the pairs with no spread are merged, and then one segment takes in the rest.
part of plateaus

// The next two functions need a summary that has used its budget, since the prover only knows that
// `add` returns if its list can't grow.

// The summary after one more call of `add`.
fn after_add(summary: Summary, reading: Int) -> Summary {
  require summary.segments.size == summary.budget

  var after = copy summary
  after.add(reading) catch Full(_) {}
  after
}

// The summary after this many calls of `add`.
spec fn after_adds(summary: Summary, reading: Reading, count: Int) -> Summary {
  require summary.segments.size == summary.budget and 0 <= count <= max_count - summary.count()

  claim result.segments.size == result.budget == summary.budget
  claim result.count() == summary.count() + count

  if count == 0 { summary } else { after_add(after_adds(summary, reading, count - 1), reading) }
}

// The segment is just as `add` makes one for this reading.
spec fn is_single(each: Segment, reading: Int) -> Bool {
  each.end == each.start + 1
    and each.low == reading
    and each.high == reading
    and each.recorded_total is some(total)
    and total == reading
}

// `after` is `before`, and then `count` segments that each hold this reading once.
spec fn is_extended(before: [Segment], reading: Int, count: Int, after: [Segment]) -> Bool {
  count >= 0
    and after.size == before.size + count
    and (every i in 0..before.size { after[i] == before[i] })
    and every i in before.size..after.size {
      is_single(after[i], reading) and after[i].start == end_of(before) + i - before.size
    }
}

// With no room left, a reading merges the tightest pair, and that records its total if it's known.
proof fn one_is_merged(before: Summary, reading: Reading, at: Int) {
  require 0 <= at < before.segments.size == before.budget and end_of(before.segments) < max_count

  spec arrived = with_arrival(before.segments, reading)
  spec after = after_add(before, reading)

  require is_tightest(arrived, at)

  claim is_merge(arrived, at, after.segments)
  claim after.segments[at].recorded_total == after.segments[at].total()

  prove before.count() == end_of(before.segments)
  prove any pair in 0..arrived.size - 1 {
    is_tightest(arrived, pair) and is_merge(arrived, pair, after.segments)
  }
}

// First, the pairs that have no spread are merged.

// No two neighbors hold just one value between them.
spec fn has_no_equal_pair(segments: [Segment]) -> Bool {
  every at in 0..segments.size - 1 { combined_spread(segments, at) > 0 }
}

// The oldest pair with no spread.
spec fn oldest_equal_pair(segments: [Segment]) -> Int? {
  claim if result is some(at) {
    0 <= at < segments.size - 1 and combined_spread(segments, at) == 0 and is_tightest(segments, at)
  } else {
    has_no_equal_pair(segments)
  }

  range_list(0, segments.size - 1)
    .find_where(at => 0 <= at < segments.size - 1 and combined_spread(segments, at) == 0)
}

// The segments once the oldest pair with no spread has been merged, this many times over.
spec fn after_equal_merges(segments: [Segment], count: Int) -> [Segment] {
  claim result.size >= segments.size - max(count, 0)

  if count <= 0 { return segments }
  before = after_equal_merges(segments, count - 1)
  at = oldest_equal_pair(before) else return before
  if before[at].end != before[at + 1].start { return before }
  before[..at] + [joined(before[at], before[at + 1])] + before[at + 2..]
}

// The segments that still count partway through `merge_equal`. Those between `last` and `next` have
// already been merged or moved down.
spec fn without_gap(segments: [Segment], last: Int, next: Int) -> [Segment] {
  require 0 <= last < next <= segments.size

  segments[..last + 1] + segments[next..]
}

// While there's an older pair with no spread, a reading merges that, and stays a single.
proof fn one_frees_room(before: Summary, reading: Reading, merged: [Segment], at: Int) {
  require before.count() < max_count
  require is_extended(merged, reading, before.budget - merged.size, before.segments)
  require 0 <= at < merged.size - 1 and combined_spread(merged, at) == 0 and is_tightest(merged, at)
  require merged[at].end == merged[at + 1].start

  spec after = after_add(before, reading)

  claim is_extended(
    merged[..at] + [joined(merged[at], merged[at + 1])] + merged[at + 2..],
    reading,
    before.budget - merged.size + 1,
    after.segments,
  )

  one_is_merged(before, reading, at)
  prove after.segments[at] == joined(merged[at], merged[at + 1])
}

// So the first readings make the same merges as `merge_equal` does.
proof fn equal_pairs_go_first(before: Summary, reading: Reading, freed: Int) {
  spec after = after_adds(before, reading, freed)
  spec merged = after_equal_merges(before.segments, freed)

  require 0 <= freed <= max_count - before.count()
  require before.segments.size == before.budget and merged.size == before.budget - freed

  claim is_extended(merged, reading, freed, after.segments)
  claim merged.size >= 1
    and merged[merged.size - 1].low == before.segments[before.budget - 1].low
    and merged[merged.size - 1].high == before.segments[before.budget - 1].high
  claim freed == 0 or not has_no_equal_pair(before.segments)

  if freed > 0 {
    equal_pairs_go_first(before, reading, freed - 1)
    so_far = after_equal_merges(before.segments, freed - 1)
    if oldest_equal_pair(so_far) is some(at) {
      one_frees_room(after_adds(before, reading, freed - 1), reading, so_far, at)
    }
  }
}

// Then one segment takes in all the rest.

// `after` is `before` with `length` more of this reading in the segment at `at`. Each later segment
// holds the reading once, and has moved along by `length`.
spec fn is_lengthened_and_shifted(
  before: [Segment],
  at: Int,
  reading: Int,
  length: Int,
  after: [Segment],
) -> Bool {
  require 0 <= at < before.size

  after.size == before.size
    and (every i in 0..at { after[i] == before[i] })
    and (every i in at + 1..after.size {
      is_single(after[i], reading) and after[i].start == before[i].start + length
    })
    and after[at].start == before[at].start
    and after[at].end == before[at].end + length
    and after[at].low == min(before[at].low, reading)
    and after[at].high == max(before[at].high, reading)
    and if before[at].total() is some(older) {
      after[at].recorded_total is some(total) and total == older + length * reading
    } else {
      after[at].recorded_total is none
    }
}

// Another of this reading would be merged at `at`, and only such readings come after that segment.
spec fn takes_next(segments: [Segment], at: Int, reading: Int) -> Bool {
  0 <= at < segments.size
    and 0 <= end_of(segments) < max_count
    and (every i in at + 1..segments.size { is_single(segments[i], reading) })
    and is_tightest(with_arrival(segments, reading), at)
}

// The last reading either has its own segment, or went where another like it would.
spec fn has_just_taken(segments: [Segment], reading: Int) -> Bool {
  last = segments.size - 1
  last >= 0 and (is_single(segments[last], reading) or takes_next(segments, last, reading))
}

// Once those pairs are used up, the oldest one with no spread is where the singles begin.
proof fn last_takes_next(merged: [Segment], reading: Int, freed: Int, segments: [Segment]) {
  spec last = merged.size - 1

  require last >= 0 and merged[last].low == reading and merged[last].high == reading
  require has_no_equal_pair(merged), is_extended(merged, reading, freed, segments)
  require end_of(segments) < max_count

  claim takes_next(segments, last, reading)
}

// The pair's spread stays the same, and no other pair's gets smaller.
proof fn takes_next_again(before: [Segment], at: Int, reading: Int, length: Int, after: [Segment]) {
  require takes_next(before, at, reading),
    is_lengthened_and_shifted(before, at, reading, length, after)
  require end_of(after) < max_count

  claim takes_next(after, at, reading)
}

// Merging at `at` and starting a new single comes to the same as lengthening that segment by one.
proof fn one_is_taken_in(before: Summary, reading: Reading, at: Int) {
  require before.segments.size == before.budget and takes_next(before.segments, at, reading)

  claim is_lengthened_and_shifted(
    before.segments,
    at,
    reading,
    1,
    after_add(before, reading).segments,
  )

  one_is_merged(before, reading, at)
}

// A segment that takes in the next of these readings takes in any number of them.
proof fn rest_are_taken_in(before: Summary, reading: Reading, at: Int, more: Int) {
  require before.segments.size == before.budget and takes_next(before.segments, at, reading)
  require 1 <= more <= max_count - before.count()

  spec after = after_adds(before, reading, more)

  claim is_lengthened_and_shifted(before.segments, at, reading, more, after.segments)

  so_far = after_adds(before, reading, more - 1)
  if more > 1 {
    rest_are_taken_in(before, reading, at, more - 1)
    takes_next_again(before.segments, at, reading, more - 1, so_far.segments)
  }

  one_is_taken_in(so_far, reading, at)
}

// Both stages together: adding the rest singly gives `lengthened`, and then a single for each pair
// that was merged.
proof fn rest_are_as_singly(
  before: Summary,
  reading: Reading,
  rest: Int,
  freed: Int,
  lengthened: [Segment],
) {
  spec merged = after_equal_merges(before.segments, freed)
  spec more = rest - freed

  require 0 <= freed <= rest <= max_count - before.count()
  require before.segments.size == before.budget and has_just_taken(before.segments, reading)
  require merged.size == before.budget - freed >= 1
  require if more == 0 {
    lengthened == merged
  } else {
    has_no_equal_pair(merged)
      and is_lengthened_and_shifted(merged, merged.size - 1, reading, more, lengthened)
  }

  claim is_extended(lengthened, reading, freed, after_adds(before, reading, rest).segments)

  equal_pairs_go_first(before, reading, freed)
  if more > 0 {
    midway = after_adds(before, reading, freed)
    last = merged.size - 1
    if is_single(before.segments[before.budget - 1], reading) {
      last_takes_next(merged, reading, freed, midway.segments)
    } else {
      prove has_no_equal_pair(before.segments)
    }

    rest_are_taken_in(midway, reading, last, more)
    prove every done in 0..more + 1 {
      identical(after_adds(midway, reading, done), after_adds(before, reading, freed + done))
    }
  }
}
