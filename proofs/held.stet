// Why a held reading's merges can all be made in one pass.
part of plateaus

// The segment is just as `add` makes one for this reading.
spec fn is_single(each: Segment, reading: Int) -> Bool {
  each.end == each.start + 1
    and each.low == reading
    and each.high == reading
    and each.recorded_total is some(total)
    and total == reading
}

spec fn is_lengthened(
  before: [Segment],
  at: Int,
  reading: Int,
  length: Int,
  after: [Segment],
) -> Bool {
  require 0 <= at < before.size

  after.size == before.size
    and (every i in 0..at { after[i] == before[i] })
    and (every i in at + 1..after.size {
      is_single(after[i], reading) and after[i].start == before[i].start + length
    })
    and after[at].start == before[at].start
    and after[at].end == before[at].end + length
    and after[at].low == min(before[at].low, reading)
    and after[at].high == max(before[at].high, reading)
    and if before[at].total() is some(older) {
      after[at].recorded_total is some(total) and total == older + length * reading
    } else {
      after[at].recorded_total is none
    }
}

// Another of this reading would be merged at `at`, and only such readings come after that segment.
spec fn takes_next(segments: [Segment], at: Int, reading: Int) -> Bool {
  0 <= at < segments.size
    and 0 <= end_of(segments) < max_count
    and (every i in at + 1..segments.size { is_single(segments[i], reading) })
    and is_tightest(segments + [equal_readings(end_of(segments), 1, reading)], at)
}

// The pair's spread stays the same, and no other pair's gets smaller.
proof fn takes_next_again(before: [Segment], at: Int, reading: Int, length: Int, after: [Segment]) {
  require takes_next(before, at, reading), is_lengthened(before, at, reading, length, after)
  require end_of(after) < max_count

  claim takes_next(after, at, reading)
}

// `before` is the summary once `done` of a held reading's positions have been added singly.
proof fn one_is_merged(first: Summary, reading: Int, length: Int, done: Int, at: Int) {
  require 0 <= done < length
  require Summary.add_singly.given(first, reading, length).reaches(done + 1)

  spec before = Summary.add_singly.given(first, reading, length).after(done).self
  spec after = Summary.add_singly.given(first, reading, length).after(done + 1).self

  require 0 <= at < before.segments.size == before.budget and end_of(before.segments) < max_count

  spec arrived = before.segments + [equal_readings(end_of(before.segments), 1, reading)]

  require is_tightest(arrived, at)

  claim after.budget == before.budget and is_merge(arrived, at, after.segments)
  claim after.segments[at].recorded_total == after.segments[at].total()

  prove before.count() == end_of(before.segments)
  prove any pair in 0..arrived.size - 1 {
    is_tightest(arrived, pair) and is_merge(arrived, pair, after.segments)
  }
}

proof fn one_is_taken_in(first: Summary, reading: Int, length: Int, done: Int, at: Int) {
  require 0 <= done < length
  require Summary.add_singly.given(first, reading, length).reaches(done + 1)

  spec before = Summary.add_singly.given(first, reading, length).after(done).self
  spec after = Summary.add_singly.given(first, reading, length).after(done + 1).self

  require before.segments.size == before.budget and takes_next(before.segments, at, reading)

  claim after.budget == before.budget
    and is_lengthened(before.segments, at, reading, 1, after.segments)

  one_is_merged(first, reading, length, done, at)
}

proof fn rest_are_taken_in(
  first: Summary,
  reading: Int,
  length: Int,
  done: Int,
  at: Int,
  more: Int,
) {
  require 0 <= done < done + more <= length
  require every p in done..done + more + 1 {
    Summary.add_singly.given(first, reading, length).reaches(p)
  }

  spec before = Summary.add_singly.given(first, reading, length).after(done).self
  spec after = Summary.add_singly.given(first, reading, length).after(done + more).self

  require before.segments.size == before.budget and takes_next(before.segments, at, reading)
  require before.count() + more <= max_count

  claim after.budget == before.budget
    and is_lengthened(before.segments, at, reading, more, after.segments)

  if more > 1 {
    rest_are_taken_in(first, reading, length, done, at, more - 1)
    so_far = Summary.add_singly.given(first, reading, length).after(done + more - 1).self
    takes_next_again(before.segments, at, reading, more - 1, so_far.segments)
  }

  one_is_taken_in(first, reading, length, done + more - 1, at)
}

// The last reading either has its own segment, or went where another like it would.
spec fn has_just_taken(segments: [Segment], reading: Int) -> Bool {
  last = segments.size - 1
  last >= 0 and (is_single(segments[last], reading) or takes_next(segments, last, reading))
}

// `after` is `before`, and then `count` segments that each hold this reading once.
spec fn is_extended(before: [Segment], reading: Int, count: Int, after: [Segment]) -> Bool {
  count >= 0
    and after.size == before.size + count
    and (every i in 0..before.size { after[i] == before[i] })
    and every i in before.size..after.size {
      is_single(after[i], reading) and after[i].start == end_of(before) + i - before.size
    }
}

spec fn without_gap(segments: [Segment], last: Int, next: Int) -> [Segment] {
  require 0 <= last < next <= segments.size

  segments[..last + 1] + segments[next..]
}

spec fn has_no_equal_pair(segments: [Segment]) -> Bool {
  every at in 0..segments.size - 1 { combined_spread(segments, at) > 0 }
}

// The oldest pair with no spread.
spec fn oldest_equal_pair(segments: [Segment]) -> Int? {
  claim if result is some(at) {
    0 <= at < segments.size - 1 and combined_spread(segments, at) == 0 and is_tightest(segments, at)
  } else {
    has_no_equal_pair(segments)
  }

  range_list(0, segments.size - 1)
    .find_where(at => 0 <= at < segments.size - 1 and combined_spread(segments, at) == 0)
}

// The segments once the oldest pair with no spread has been merged, this many times over.
spec fn after_equal_merges(segments: [Segment], count: Int) -> [Segment] {
  claim result.size >= segments.size - max(count, 0)

  if count <= 0 { return segments }
  before = after_equal_merges(segments, count - 1)
  at = oldest_equal_pair(before) else return before
  if before[at].end != before[at + 1].start { return before }
  before[..at] + [joined(before[at], before[at + 1])] + before[at + 2..]
}

// While there's an older pair with no spread, a reading merges that, and stays a single.
proof fn one_frees_room(
  first: Summary,
  reading: Int,
  length: Int,
  done: Int,
  merged: [Segment],
  at: Int,
) {
  require 0 <= done < length
  require Summary.add_singly.given(first, reading, length).reaches(done + 1)

  spec before = Summary.add_singly.given(first, reading, length).after(done).self
  spec after = Summary.add_singly.given(first, reading, length).after(done + 1).self

  require is_extended(merged, reading, before.budget - merged.size, before.segments)
  require 0 <= at < merged.size - 1 and combined_spread(merged, at) == 0 and is_tightest(merged, at)
  require merged[at].end == merged[at + 1].start

  claim after.budget == before.budget
  claim is_extended(
    merged[..at] + [joined(merged[at], merged[at + 1])] + merged[at + 2..],
    reading,
    before.budget - merged.size + 1,
    after.segments,
  )

  one_is_merged(first, reading, length, done, at)
  prove after.segments[at] == joined(merged[at], merged[at + 1])
}

// So the first readings make the same merges as `merge_equal` does.
proof fn equal_pairs_go_first(first: Summary, reading: Int, length: Int, done: Int, freed: Int) {
  require 0 <= done <= done + freed <= length
  require every p in done..done + freed + 1 {
    Summary.add_singly.given(first, reading, length).reaches(p)
  }

  spec before = Summary.add_singly.given(first, reading, length).after(done).self
  spec after = Summary.add_singly.given(first, reading, length).after(done + freed).self
  spec merged = after_equal_merges(before.segments, freed)

  require before.segments.size == before.budget and merged.size == before.budget - freed

  claim after.budget == before.budget and is_extended(merged, reading, freed, after.segments)
  claim merged.size >= 1
    and merged[merged.size - 1].low == before.segments[before.budget - 1].low
    and merged[merged.size - 1].high == before.segments[before.budget - 1].high
  claim after.count() == before.count() + freed
  claim freed == 0 or not has_no_equal_pair(before.segments)

  if freed > 0 {
    equal_pairs_go_first(first, reading, length, done, freed - 1)
    so_far = after_equal_merges(before.segments, freed - 1)
    if oldest_equal_pair(so_far) is some(at) {
      one_frees_room(first, reading, length, done + freed - 1, so_far, at)
    }
  }
}

// Once those pairs are used up, the oldest one with no spread is where the singles begin.
proof fn last_takes_next(merged: [Segment], reading: Int, freed: Int, segments: [Segment]) {
  spec last = merged.size - 1

  require last >= 0 and merged[last].low == reading and merged[last].high == reading
  require has_no_equal_pair(merged), is_extended(merged, reading, freed, segments)
  require end_of(segments) < max_count

  claim takes_next(segments, last, reading)
}

// Adding the rest singly gives `lengthened`, and then a single for each pair that was merged.
proof fn rest_are_as_singly(
  first: Summary,
  reading: Int,
  length: Int,
  done: Int,
  freed: Int,
  lengthened: [Segment],
) {
  require 0 <= done <= done + freed <= length
  require every p in done..length + 1 {
    Summary.add_singly.given(first, reading, length).reaches(p)
  }

  spec before = Summary.add_singly.given(first, reading, length).after(done).self
  spec after = Summary.add_singly.given(first, reading, length).after(length).self
  spec merged = after_equal_merges(before.segments, freed)
  spec more = length - done - freed

  require before.segments.size == before.budget and has_just_taken(before.segments, reading)
  require before.count() + freed + more <= max_count
  require merged.size == before.budget - freed >= 1
  require if more == 0 {
    lengthened == merged
  } else {
    has_no_equal_pair(merged) and is_lengthened(merged, merged.size - 1, reading, more, lengthened)
  }

  claim after.budget == before.budget and is_extended(lengthened, reading, freed, after.segments)

  equal_pairs_go_first(first, reading, length, done, freed)
  if more > 0 {
    midway = Summary.add_singly.given(first, reading, length).after(done + freed).self
    last = merged.size - 1
    if is_single(before.segments[before.budget - 1], reading) {
      last_takes_next(merged, reading, freed, midway.segments)
    } else {
      prove has_no_equal_pair(before.segments)
    }

    rest_are_taken_in(first, reading, length, done + freed, last, more)
  }
}
