// Records a reading that held for many positions, without visiting each of them.
part of plateaus

// A reading can't hold for fewer than 0 positions.
pub data NegativeLength { length: Int }

NegativeLength is Shown {
  fn text(self) -> Text { "a reading can't hold for {@length} positions" }
}

// Records a reading that held for `length` positions, just as that many calls of `add` would. If
// they don't all fit, none is recorded. Its time is in proportion to the budget, at most.
pub fn Summary.add_held(edit self, reading: Int, length: Int) fails NegativeLength | Full {
  spec position = (old self).count()

  claim terminates
  claim same as Summary.add_singly
  claim (fails NegativeLength) == (length < 0)
  claim (fails Full) == (position + length > Int.max_value())
  claim if fails { identical(self, old self) } else { @count() == position + length }
  claim @budget == old @budget

  if length < 0 { fail NegativeLength { length } }
  if length > max_count - @count() { fail Full {} }

  // Add positions singly until the budget is used, or just one if it already is.
  opening = min(length, max(@budget - @segments.size, 1))
  for done in 0..opening {
    invariant identical(self, Summary.add_singly.after(done).self)
    invariant is_opening(old self, reading, done, length, self)

    @add(reading)
  }

  if opening == length { return }
  @add_rest(reading, length - opening)

  spec opened = Summary.add_singly.after(opening).self
  prove every done in opening..length + 1 {
    identical(Summary.add_singly.after(done).self, after_adds(opened, reading, done - opening))
  }
}

// Adds `rest` more of the reading that was just added, to a summary that has used its budget.
//
// Added singly, each would merge the oldest pair that has no spread, and take the room that this
// freed. Once those pairs ran out, each would lengthen what's now the last segment.
fn Summary.add_rest(edit self, reading: Int, rest: Int) {
  proved require @segments.size == @budget and 1 <= rest <= max_count - end_of(@segments)

  // This condition calls ordinary code, so as a `proved require` it would stop a user's release.
  claim if has_just_taken(old @segments, reading) {
    identical(self, after_adds(old self, reading, rest))
  }

  // If the last segment has a spread, the reading was just merged into it. A pair with no spread
  // would have been merged instead, so there's no need to look for one.
  may_have_equal_pairs = @segments[@segments.size - 1].spread() == 0
  freed = if may_have_equal_pairs { merge_equal(edit @segments, most: rest) } else { 0 }
  if freed < rest { lengthen_last(edit @segments, reading, rest - freed) }
  push_singles(edit @segments, reading, freed)

  prove if has_just_taken(old @segments, reading) {
    @segments == after_adds(old self, reading, rest).segments
  } by {
    rest_are_as_singly(old self, reading, rest, freed, @segments[..@budget - freed])
  }
}

// Merges up to `most` pairs that have no spread, oldest first, and returns how many. Such a merge
// changes no other pair's spread, so one pass finds them all.
fn merge_equal(edit segments: List<Segment>, most: Int) -> Int {
  proved require segments.size >= 1 and is_unbroken(segments) and most >= 0

  claim 0 <= result <= most and segments.size == old segments.size - result >= 1
  claim is_unbroken(segments) and end_of(segments) == end_of(old segments)
  claim segments == after_equal_merges(old segments, result)
  claim result == most or has_no_equal_pair(segments)

  // The segments up to `last` are done, and the merges have left a gap from there to `next`.
  var last = 0, merged = 0
  for next in 1..segments.size {
    invariant 0 <= merged <= most and 0 <= last and last + merged + 1 == next
    invariant is_unbroken(without_gap(segments, last, next))
    invariant end_of(without_gap(segments, last, next)) == end_of(old segments)
    invariant without_gap(segments, last, next) == after_equal_merges(old segments, merged)
    invariant merged == most or has_no_equal_pair(segments[..last + 1])

    if merged < most and joined_spread(segments[last], segments[next]) == 0 {
      prove oldest_equal_pair(without_gap(segments, last, next)) == last
      segments[last] = joined(segments[last], segments[next])
      merged += 1
    } else {
      last += 1
      if merged > 0 { segments[last] = segments[next] }
    }
  }

  segments.truncate(last + 1)
  merged
}

// Adds `length` of this reading to the last segment.
fn lengthen_last(edit segments: [Segment], reading: Int, length: Int) {
  proved require segments.size >= 1 and 1 <= length <= max_count - end_of(segments)

  claim is_lengthened_and_shifted(old segments, segments.size - 1, reading, length, segments)

  last = segments.size - 1
  segments[last] = joined(segments[last], equal_readings(segments[last].end, length, reading))
}

// Adds `count` segments that each hold this reading once.
fn push_singles(edit segments: List<Segment>, reading: Int, count: Int) {
  proved require segments.size >= 1 and is_unbroken(segments)
  proved require 0 <= count <= max_count - end_of(segments)

  claim is_extended(old segments, reading, count, segments)
  claim is_unbroken(segments) and end_of(segments) == end_of(old segments) + count

  start = segments[segments.size - 1].end
  for done in 0..count { segments.push(equal_readings(start + done, 1, reading)) }
}

// The claims above are written in terms of these definitions.

// What a held reading means, however long this would take.
internal fn Summary.add_singly(edit self, reading: Int, length: Int) fails NegativeLength | Full {
  claim terminates
  claim never panics

  if length < 0 { fail NegativeLength { length } }
  if @count().checked_add(length) is none { fail Full {} }
  for _ in 0..length { @add(reading) }
}

// `after` is `before` once `add_held` has added `done` of its `length` positions singly.
spec fn is_opening(before: Summary, reading: Int, done: Int, length: Int, after: Summary) -> Bool {
  // However long the reading held, the budget limits how many are added singly, and no more than
  // one of those has to search for a pair to merge.
  is_cheap =
    done <= after.budget and (done <= 1 or after.segments.size == before.segments.size + done)

  is_cheap
    and after.budget == before.budget
    and after.count() == before.count() + done
    and after.segments.size == min(before.segments.size + done, after.budget)
    and if 0 < done < length { has_just_taken(after.segments, reading) }
}
