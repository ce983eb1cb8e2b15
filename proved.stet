// Laws about a whole series. A summary forgets its readings, so each law is a function that keeps
// them at hand as it adds them. Users of the package can't import this file.
import bytes
import json
import ./plateaus {
  Bounds, Budget, Crossing, NegativeLength, Segment, Series, Summary, are_readings_of,
  combined_spread, crossing_at, is_unbroken, series_fits,
}

// The segment's low and high are the least and the greatest of the readings in its span.
spec fn fits(segment: Segment, readings: [Int]) -> Bool {
  segment.end <= readings.size
    and (every at in segment.start..segment.end { segment.low <= readings[at] <= segment.high })
    and (any at in segment.start..segment.end { readings[at] == segment.low })
    and (any at in segment.start..segment.end { readings[at] == segment.high })
}

// The segment's total is known, and is the sum of the readings in its span.
spec fn has_exact_total(segment: Segment, readings: [Int]) -> Bool {
  segment.end <= readings.size
    and segment.total() is some(total)
    and total == readings[segment.start..segment.end].sum()
}

// Any series is described truthfully, and uses as much of the budget as it can.
pub fn summarize(budget: Budget, readings: [Int]) -> Summary {
  claim succeeds and result.count() == readings.size
  claim succeeds and result.segments.size == min(budget, readings.size)
  claim succeeds and every segment in result.segments { fits(segment, readings) }
  claim succeeds and every segment in result.segments { has_exact_total(segment, readings) }

  var summary = Summary.new(budget)
  for at, reading in readings {
    invariant summary.budget == budget and summary.count() == at
    invariant every segment in summary.segments { has_exact_total(segment, readings) }

    // A new segment fits its one reading, and merging two that fit makes one that fits.
    invariant every segment in summary.segments { fits(segment, readings) }

    summary.add(reading)
  }

  summary
}

// Each position that has been given out is in exactly one segment.
pub proof fn covered_once(summary: Summary, position: Int) {
  require 0 <= position < summary.count()

  claim any segment in summary.segments { segment.start <= position < segment.end }
  claim every i, older in summary.segments {
    every j in i + 1..summary.segments.size { older.end <= summary.segments[j].start }
  }
}

// Using the level in place of a reading is never wrong by more than the error bound.
pub proof fn level_is_close(segment: Segment, reading: Int) {
  require segment.low <= reading <= segment.high

  claim segment.level() - segment.error_bound()
    <= reading
    <= segment.level() + segment.error_bound()
}

// A summary that's saved is never refused or changed when it's read back.
pub proof fn reads_back(summary: Summary) {
  claim bytes.try_decode<Summary>(bytes.encode(summary)) == summary
  claim json.try_decode<Summary>(json.encode(summary)) == summary
}

// Reading `at` is on plateau number `plateau[at]`. There are at most `most` plateaus, one after
// another, and readings on the same one differ by at most `noise`.
spec fn has_plateaus(readings: [Int], plateau: [Int], most: Int, noise: Int) -> Bool {
  plateau.size == readings.size
    and (every number in plateau { 0 <= number < most })
    and every i in 0..readings.size {
      every j in i..readings.size {
        plateau[i] <= plateau[j]
          and if plateau[i] == plateau[j] { (readings[i] - readings[j]).abs() <= noise }
      }
    }
}

// Wherever a plateau ends, the series jumps by more than the noise.
spec fn has_clear_steps(readings: [Int], plateau: [Int], noise: Int) -> Bool {
  plateau.size == readings.size and every at in 1..readings.size {
    plateau[at] == plateau[at - 1] or (readings[at] - readings[at - 1]).abs() > noise
  }
}

// If the budget has a segment for each plateau, and every step is larger than the noise of the
// noisiest one, then however long they are, every step keeps its exact position, and no segment is
// wider than the noise.
pub fn summarize_steps(budget: Budget, readings: [Int], plateau: [Int], noise: Int) -> Summary {
  proved require has_plateaus(readings, plateau, budget, noise)
  proved require has_clear_steps(readings, plateau, noise)

  claim succeeds and result.count() == readings.size
  claim succeeds and every segment in result.segments { fits(segment, readings) }
  claim succeeds and every segment in result.segments { segment.high - segment.low <= noise }
  claim succeeds and every at in 1..readings.size {
    if plateau[at] != plateau[at - 1] {
      any segment in result.segments { segment.start == at }
    }
  }

  var summary = Summary.new(budget)
  for at, reading in readings {
    invariant summary.budget == budget and summary.count() == at
    invariant every segment in summary.segments { fits(segment, readings) }

    // One segment over budget is more segments than plateaus, so some pair is on one plateau. The
    // pair that's merged is no wider than that one.
    invariant every segment in summary.segments { segment.high - segment.low <= noise }

    spec arrived = summary.segments
      + [Segment { start: at, end: at + 1, low: reading, high: reading, recorded_total: reading }]
    prove if arrived.size > budget {
      any pair in 0..budget { combined_spread(arrived, pair) <= noise }
    } by {
      climbs_a_plateau_each(arrived, readings, plateau, budget, noise, budget)
    }

    summary.add(reading)
  }

  prove every at in 1..readings.size {
    if plateau[at] != plateau[at - 1] {
      any segment in summary.segments { segment.start == at }
    }
  } by {
    covered_once(summary, at)
  }

  summary
}

// While no pair is within the noise, each segment is on a later plateau than the one before it.
proof fn climbs_a_plateau_each(
  segments: [Segment],
  readings: [Int],
  plateau: [Int],
  most: Int,
  noise: Int,
  index: Int,
) {
  require has_plateaus(readings, plateau, most, noise), has_clear_steps(readings, plateau, noise)
  require is_unbroken(segments), 0 <= index < segments.size
  require every segment in segments {
    fits(segment, readings) and segment.high - segment.low <= noise
  }

  claim plateau[segments[index].start] >= index
    or any pair in 0..index { combined_spread(segments, pair) <= noise }

  if index > 0 {
    climbs_a_plateau_each(segments, readings, plateau, most, noise, index - 1)
  }
}

// With two segments for each plateau, less one, it doesn't matter how small some steps are. No
// segment is wider than the noise, so each jump that's larger than the noise keeps its position.
pub fn summarize_with_spare_room(
  budget: Budget,
  readings: [Int],
  plateau: [Int],
  most: Int,
  noise: Int,
) -> Summary {
  proved require has_plateaus(readings, plateau, most, noise), budget >= 2 * most - 1

  claim succeeds and every segment in result.segments { segment.high - segment.low <= noise }
  claim succeeds and every at in 1..readings.size {
    if (readings[at] - readings[at - 1]).abs() > noise {
      any segment in result.segments { segment.start == at }
    }
  }

  var summary = Summary.new(budget)
  for at, reading in readings {
    invariant summary.budget == budget and summary.count() == at
    invariant every segment in summary.segments { fits(segment, readings) }

    // One segment over budget is two for each plateau, so some pair has no step anywhere in it.
    invariant every segment in summary.segments { segment.high - segment.low <= noise }

    spec arrived = summary.segments
      + [Segment { start: at, end: at + 1, low: reading, high: reading, recorded_total: reading }]
    prove if arrived.size > budget {
      any pair in 0..budget { combined_spread(arrived, pair) <= noise }
    } by {
      climbs_a_plateau_each_pair(arrived, readings, plateau, most, noise, most)
    }

    summary.add(reading)
  }

  prove every at in 1..readings.size {
    if (readings[at] - readings[at - 1]).abs() > noise {
      any segment in summary.segments { segment.start == at }
    }
  } by {
    covered_once(summary, at)
  }

  summary
}

// Take the segments two at a time. While no such pair is within the noise, each ends on a later
// plateau than the one before it.
proof fn climbs_a_plateau_each_pair(
  segments: [Segment],
  readings: [Int],
  plateau: [Int],
  most: Int,
  noise: Int,
  pairs: Int,
) {
  require has_plateaus(readings, plateau, most, noise)
  require is_unbroken(segments), 1 <= pairs, 2 * pairs <= segments.size
  require every segment in segments { fits(segment, readings) }

  claim plateau[segments[2 * pairs - 1].end - 1] >= pairs
    or any pair in 0..2 * pairs - 1 { combined_spread(segments, pair) <= noise }

  if pairs > 1 {
    climbs_a_plateau_each_pair(segments, readings, plateau, most, noise, pairs - 1)
  }
}

// This reading and the one before it are on different sides of the level.
spec fn crosses_at(readings: [Int], at: Int, level: Int) -> Bool {
  1 <= at < readings.size and (readings[at - 1] < level) != (readings[at] < level)
}

spec fn includes(crossing: Crossing, position: Int) -> Bool {
  match crossing {
    :rise(at) | :fall(at) => position == at
    :within(first, last) => first <= position <= last
  }
}

// The series does what this crossing says that it did.
spec fn is_real(crossing: Crossing, readings: [Int], level: Int) -> Bool {
  match crossing {
    :rise(at) => crosses_at(readings, at, level) and readings[at] >= level
    :fall(at) => crosses_at(readings, at, level) and readings[at] < level
    :within(first, last) => 1 <= first
      and last < readings.size
      and any at in first..=last { crosses_at(readings, at, level) }
  }
}

// No crossing is left out, and each place that's reported has one.
pub fn find_crossings(budget: Budget, readings: [Int], level: Int) -> List<Crossing> {
  claim succeeds and every at in 1..readings.size {
    if crosses_at(readings, at, level) {
      any crossing in result { includes(crossing, at) }
    }
  }

  claim succeeds and every crossing in result { is_real(crossing, readings, level) }

  summary = summarize(budget, readings)
  found = summary.crossings(level)

  prove every at in 1..readings.size {
    if crosses_at(readings, at, level) {
      any crossing in found { includes(crossing, at) }
    }
  } by {
    some_segment_reports(summary, readings, level, at)
  }

  prove every index in 0..summary.segments.size {
    if crossing_at(summary.segments, index, level) is some(crossing) {
      is_real(crossing, readings, level)
    }
  } by {
    report_is_real(summary, readings, level, index)
  }

  found
}

// A crossing is reported by the segment that it's in, or by the one before that.
proof fn some_segment_reports(summary: Summary, readings: [Int], level: Int, at: Int) {
  require summary.count() == readings.size, crosses_at(readings, at, level)
  require every segment in summary.segments { fits(segment, readings) }

  claim any index in 0..summary.segments.size {
    crossing_at(summary.segments, index, level) is some(crossing) and includes(crossing, at)
  }

  covered_once(summary, at)
  if summary.segments.find_where(segment => segment.start <= at < segment.end) is some(index) {
    prove (crossing_at(summary.segments, index, level) is some(own) and includes(own, at))
      or (index > 0
        and crossing_at(summary.segments, index - 1, level) is some(previous)
        and includes(previous, at))
  }
}

proof fn report_is_real(summary: Summary, readings: [Int], level: Int, index: Int) {
  require summary.count() == readings.size, 0 <= index < summary.segments.size
  require every segment in summary.segments { fits(segment, readings) }

  claim if crossing_at(summary.segments, index, level) is some(crossing) {
    is_real(crossing, readings, level)
  }
}

// Every reading on this plateau is below the level.
spec fn is_below(readings: [Int], plateau: [Int], number: Int, level: Int) -> Bool {
  plateau.size == readings.size and every at, reading in readings {
    if plateau[at] == number { reading < level }
  }
}

// Every reading on this plateau is above the level, or equal to it.
spec fn is_above(readings: [Int], plateau: [Int], number: Int, level: Int) -> Bool {
  plateau.size == readings.size and every at, reading in readings {
    if plateau[at] == number { reading >= level }
  }
}

// With clear steps and a segment for each plateau, a step from one side of the level to the other
// comes back as an exact rise or fall. Only a level inside a plateau's noise gives a `within`.
pub fn find_step_crossings(
  budget: Budget,
  readings: [Int],
  plateau: [Int],
  noise: Int,
  level: Int,
) -> List<Crossing> {
  proved require has_plateaus(readings, plateau, budget, noise)
  proved require has_clear_steps(readings, plateau, noise)

  claim succeeds and every at in 1..readings.size {
    if is_below(readings, plateau, plateau[at - 1], level)
        and is_above(readings, plateau, plateau[at], level) {
      result.has(:rise(at))
    }
  }

  claim succeeds and every at in 1..readings.size {
    if is_above(readings, plateau, plateau[at - 1], level)
        and is_below(readings, plateau, plateau[at], level) {
      result.has(:fall(at))
    }
  }

  // A `within` stays on one plateau and its two edges, and that plateau is on both sides.
  claim succeeds and every crossing in result {
    if crossing is :within(first, last) {
      1 <= first <= last < readings.size
        and (every at in first..last { plateau[at] == plateau[first] })
        and not is_below(readings, plateau, plateau[first], level)
        and not is_above(readings, plateau, plateau[first], level)
    }
  }

  summary = summarize_steps(budget, readings, plateau, noise)

  // A segment that's no wider than the noise has no clear step inside it.
  prove every segment in summary.segments {
    every at in segment.start..segment.end { plateau[at] == plateau[segment.start] }
  }

  summary.crossings(level)
}

// The segment's total, if it's known, is the sum of the readings in its span.
spec fn has_no_wrong_total(segment: Segment, readings: [Int]) -> Bool {
  segment.total() is none or has_exact_total(segment, readings)
}

// Where a segment from an earlier version's save is given a total, it's the right one.
pub proof fn settled_total_is_exact(segment: Segment, readings: [Int]) {
  require fits(segment, readings), segment.recorded_total is none

  claim has_no_wrong_total(segment, readings)

  sum_bounds(readings[segment.start..segment.end], each => each, segment.low, segment.high)
}

// Any version saved a summary of the first readings, and this one adds the rest. No total is wrong,
// and one is unknown only if its segment has taken in one that was unknown in the save.
pub fn resume(saved: Summary, readings: [Int]) -> Summary {
  proved require every segment in saved.segments { was_saved_from(segment, readings) }

  claim terminates
  claim never panics
  claim succeeds and result.count() == readings.size
  claim succeeds and every segment in result.segments {
    fits(segment, readings) and has_no_wrong_total(segment, readings)
  }

  claim succeeds and every segment in result.segments {
    segment.total() is not none or includes_unknown(segment, saved)
  }

  prove every segment in saved.segments { has_no_wrong_total(segment, readings) } by {
    if segment.recorded_total is none { settled_total_is_exact(segment, readings) }
  }

  var summary = copy saved
  for at in saved.count()..readings.size {
    invariant summary.count() == at
    invariant every segment in summary.segments { fits(segment, readings) }
    invariant every segment in summary.segments { has_no_wrong_total(segment, readings) }
    invariant every segment in summary.segments {
      segment.total() is not none or includes_unknown(segment, saved)
    }

    summary.add(readings[at])
  }

  summary
}

// The segment describes these readings, with their total or, from an earlier version, without it.
spec fn was_saved_from(segment: Segment, readings: [Int]) -> Bool {
  fits(segment, readings) and (segment.recorded_total is none or has_exact_total(segment, readings))
}

spec fn includes_unknown(segment: Segment, saved: Summary) -> Bool {
  any each in saved.segments {
    each.total() is none and segment.start <= each.start and each.end <= segment.end
  }
}

// If the rest are one reading that held, it counts in full: all that `resume` claims is still true.
pub fn resume_held(saved: Summary, readings: [Int], reading: Int) -> Summary {
  proved require every segment in saved.segments { was_saved_from(segment, readings) }
  proved require every at in saved.count()..readings.size { readings[at] == reading }

  claim same as resume

  length = readings.size - saved.count()
  prove every done in 0..length + 1 {
    resume.after(done).summary.count() == saved.count() + done
      and identical(
        resume.after(done).summary,
        Summary.add_singly.given(saved, reading, length).after(done).self,
      )
  }

  var summary = copy saved
  summary.add_held(reading, length) catch NegativeLength(_) {
    panic("the save has too many readings")
  }

  summary
}

// Whatever is asked about a stretch, the true answer is within the bounds. The conditions are what
// `summarize` and `resume` claim of their results.
pub proof fn truth_is_within_bounds(
  summary: Summary,
  readings: [Int],
  start: Int,
  end: Int,
  level: Int,
) {
  require summary.count() == readings.size, 0 <= start < end <= readings.size
  require every segment in summary.segments {
    fits(segment, readings) and has_no_wrong_total(segment, readings)
  }

  spec asked = readings[start..end]

  claim asked.min() is some(least) and is_within(least, summary.stretch(start, end).least())
  claim asked.max() is some(greatest)
    and is_within(greatest, summary.stretch(start, end).greatest())
  claim is_within(
    asked.count(reading => reading >= level),
    summary.stretch(start, end).count_above(level),
  )
  claim {
    total = summary.stretch(start, end).total()
    total.at_least <= asked.sum() <= total.at_most
  }

  claim {
    mean = summary.stretch(start, end).mean()
    mean.at_least * (end - start) <= asked.sum() <= mean.at_most * (end - start)
  }

  prove every segment in summary.segments {
    are_readings_of(segment, readings[segment.start..segment.end])
  }

  series = Series { readings }
  prove series_fits(summary.segments, series.readings)
}

spec fn is_within(answer: Int, bounds: Bounds<Int>) -> Bool {
  bounds.at_least <= answer <= bounds.at_most
}

// A law says nothing if no series meets its conditions, and a test's call isn't checked against a
// `proved require`. So these calls are here, each with a series that only just meets them.

// The steps go both ways and are one more than the noise, and a plateau touches the level.
pub fn barely_clear_steps() -> List<Crossing> {
  (readings, plateau) = ([-2, 0, -2, 1, 3, 0], [0, 0, 0, 1, 1, 2])
  holds(proof_only(is_below(readings, plateau, 0, 1) and is_above(readings, plateau, 1, 1)))
  find_step_crossings(budget: 3, readings, plateau, noise: 2, level: 1)
}

// Both steps are within the noise, and a budget of 4 isn't enough, as plateaus.tests shows.
pub fn barely_enough_room() -> Summary {
  (readings, plateau) = ([0, 20, 30, 50, 30, 20, 0], [0, 0, 1, 1, 1, 2, 2])
  summarize_with_spare_room(budget: 5, readings, plateau, most: 3, noise: 20)
}

// A summary can be resumed and then asked about, and an earlier version's segment would do too.
pub fn resumed_midway() -> Summary {
  readings = [0, 9, 2, 4]
  holds(proof_only(was_saved_from(Segment { start: 0, end: 3, low: 0, high: 9 }, readings)))
  summary = resume(summarize(1, readings[..3]), readings)

  // This call only shows that the law's conditions are met.
  proof truth_is_within_bounds(summary, readings, start: 0, end: 4, level: 3)

  summary
}

// A reading can hold after others that differ from it.
pub fn held_midway() -> Summary {
  readings = [0, 9, 4, 4, 4]
  resume_held(summarize(2, readings[..2]), readings, reading: 4)
}

// Its caller has to prove the fact. Unlike a `prove` step, the call isn't pruned.
fn holds(fact: ProofOnly<Bool>) {
  proved require fact
}
