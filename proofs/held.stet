// Why the rest of a held reading can go into one segment at once.
part of plateaus

// The segment is just as `add` makes one for this reading.
spec fn is_single(each: Segment, reading: Int) -> Bool {
  each.end == each.start + 1
    and each.low == reading
    and each.high == reading
    and each.recorded_total is some(total)
    and total == reading
}

spec fn is_lengthened(
  before: [Segment],
  at: Int,
  reading: Int,
  length: Int,
  after: [Segment],
) -> Bool {
  require 0 <= at < before.size

  after.size == before.size
    and (every i in 0..at { after[i] == before[i] })
    and (every i in at + 1..after.size {
      is_single(after[i], reading) and after[i].start == before[i].start + length
    })
    and after[at].start == before[at].start
    and after[at].end == before[at].end + length
    and after[at].low == min(before[at].low, reading)
    and after[at].high == max(before[at].high, reading)
    and if before[at].total() is some(older) {
      after[at].recorded_total is some(total) and total == older + length * reading
    } else {
      after[at].recorded_total is none
    }
}

// Another of this reading would be merged at `at`, and only such readings come after that segment.
spec fn takes_next(segments: [Segment], at: Int, reading: Int) -> Bool {
  0 <= at < segments.size
    and 0 <= end_of(segments) < Int.max_value()
    and (every i in at + 1..segments.size { is_single(segments[i], reading) })
    and is_tightest(segments + [flat(end_of(segments), 1, reading)], at)
}

// The pair's spread stays the same, and no other pair's gets smaller.
proof fn takes_next_again(before: [Segment], at: Int, reading: Int, length: Int, after: [Segment]) {
  require takes_next(before, at, reading), is_lengthened(before, at, reading, length, after)
  require end_of(after) < Int.max_value()

  claim takes_next(after, at, reading)
}

// The summary once this many of a held reading's positions have been added singly.
proof fn one_is_taken_in(first: Summary, reading: Int, length: Int, done: Int, at: Int) {
  require 0 <= done < length
  require Summary.add_singly.given(first, reading, length).reaches(done + 1)

  spec before = Summary.add_singly.given(first, reading, length).after(done).self
  spec after = Summary.add_singly.given(first, reading, length).after(done + 1).self

  require before.segments.size == before.budget and takes_next(before.segments, at, reading)

  claim after.budget == before.budget
    and is_lengthened(before.segments, at, reading, 1, after.segments)

  arrived = before.segments + [flat(end_of(before.segments), 1, reading)]
  prove after.budget == before.budget
  prove any pair in 0..arrived.size - 1 {
    is_tightest(arrived, pair) and is_merge(arrived, pair, after.segments)
  }

  prove is_merge(arrived, at, after.segments)
  prove after.segments[at].recorded_total == after.segments[at].total()
}

proof fn rest_are_taken_in(
  first: Summary,
  reading: Int,
  length: Int,
  done: Int,
  at: Int,
  more: Int,
) {
  require 0 <= done < done + more <= length
  require every p in done..done + more + 1 {
    Summary.add_singly.given(first, reading, length).reaches(p)
  }

  spec before = Summary.add_singly.given(first, reading, length).after(done).self
  spec after = Summary.add_singly.given(first, reading, length).after(done + more).self

  require before.segments.size == before.budget and takes_next(before.segments, at, reading)
  require before.count() + more <= Int.max_value()

  claim after.budget == before.budget
    and is_lengthened(before.segments, at, reading, more, after.segments)

  if more > 1 {
    rest_are_taken_in(first, reading, length, done, at, more - 1)
    so_far = Summary.add_singly.given(first, reading, length).after(done + more - 1).self
    takes_next_again(before.segments, at, reading, more - 1, so_far.segments)
  }

  one_is_taken_in(first, reading, length, done + more - 1, at)
}
