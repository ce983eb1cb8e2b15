// Times held readings. test/speed.sh builds and runs it.
import plateaus { Bounds, Budget, Summary }
import random

data Unmet { expectation: Text }

fn check(is_met: Bool, expectation: Str) {
  if not is_met { fail Unmet { expectation } }
}

// Holds each reading for `length`. That has to take a few seconds at most, and less time than
// adding them singly.
fn timed_summary(budget: Budget, readings: [Int], length: Int) -> Summary {
  start = Clock.monotonic()
  var summary = Summary.new(budget)
  for reading in readings {
    summary.add_held(reading, length)
    check(Clock.monotonic() - start < 5s, "under 5 s at a budget of {budget}")
  }

  time = Clock.monotonic() - start
  check(is_slower_singly(budget, readings, length, time), "faster than add at a budget of {budget}")
  summary
}

// It stops as soon as it knows, since adding them all could take minutes.
fn is_slower_singly(budget: Budget, readings: [Int], length: Int, time: Duration) -> Bool {
  start = Clock.monotonic()
  var summary = Summary.new(budget)
  for reading in readings {
    for at in 0..length {
      summary.add(reading)
      if at % 1000 == 0 and Clock.monotonic() - start > time { return true }
    }
  }

  false
}

// The first segments have these sizes, and singles fill the rest of the budget.
fn check_sizes(summary: Summary, first: List<Int>) {
  expected = first + List.filled(summary.budget - first.size, 1)
  sizes = summary.segments.map(segment => segment.size())
  check(sizes == expected, "the right segments at a budget of {summary.budget}")
}

fn hourly_reports_for_a_year() {
  summary = timed_summary(10_000, List.filled_by(8760, hour => -180 + hour % 2), length: 3600)
  check_sizes(summary, List.filled(8759, 3600) + [2360])
  check(summary.segments[8759].total() == -422_440, "the last hour's total")

  year: Bounds<i128> = Bounds { at_least: -5_660_712_000, at_most: -5_660_712_000 }
  check(summary.stretch(0, 31_536_000).total() == year, "the year's total")
}

fn three_days_in_a_large_budget() {
  summary = timed_summary(100_000, [-180, 40, -180], length: 86_400)
  check_sizes(summary, [86_400, 159_202 - 86_400])
  check(summary.segments[1].total() == 2_912_080, "the second day's total")
  check(summary.crossings(0) == [:rise(86_400), :fall(172_800)], "a crossing at each midnight")
}

fn a_sensor_that_repeats_its_value() {
  hourly = timed_summary(1000, List.filled(8760, 5), length: 3600)
  check_sizes(hourly, [31_535_001])
  check(hourly.segments[0].total() == 157_675_005, "the total of a report each hour")

  each_minute = timed_summary(50, List.filled(525_600, 5), length: 60)
  check_sizes(each_minute, [31_535_951])
  check(each_minute.segments[0].total() == 157_679_755, "the total of a report each minute")
}

// These differ in how many neighbors are equal, and where those are.
type Shape = constant | rising | pairs | equal_first | equal_last | noisy

fn readings_of(shape: Shape, count: Int) -> List<Int> {
  var noise = random.new(1)
  List.filled_by(count, at => match shape {
    :constant => 0
    :rising => 2 * at
    :pairs => at / 2
    :equal_first => max(at, count / 2)
    :equal_last => min(at, count / 2)
    :noisy => noise.below(3)
  })
}

const large_budget = 100_000

// One `add` is a pass over a full summary, so this is the time of 200 passes on this machine. Code
// that made one for each position, or for each merge, would make tens of thousands.
fn time_allowed() -> Duration {
  var summary = Summary.new(large_budget)
  for _ in 0..large_budget { summary.add(0) }
  start = Clock.monotonic()
  for _ in 0..200 { summary.add(0) }
  Clock.monotonic() - start
}

// It gets three tries, in case the machine stalls.
fn is_held_within(summary: Summary, reading: Int, length: Int, allowed: Duration) -> Bool {
  for _ in 0..3 {
    var held = copy summary
    start = Clock.monotonic()
    held.add_held(reading, length)
    time = Clock.monotonic() - start
    check(held.count() == summary.count() + length, "a held reading counts in full")
    if time <= allowed { return true }
  }

  false
}

fn any_length_in_any_summary() {
  allowed = time_allowed()
  for shape in Shape.all {
    for count in [0, large_budget / 2, large_budget, large_budget + 10] {
      readings = readings_of(shape, count)
      var summary = Summary.new(large_budget)
      for reading in readings { summary.add(reading) }

      for step in [0, 1, 1000] {
        reading = (readings.last() else 0) + step
        for length in [2, large_budget / 3, large_budget, 3 * large_budget, 1 << 62] {
          check(
            is_held_within(summary, reading, length, allowed),
            "within {allowed} for a step of {step} held for {length}, after {count} {shape.name}",
          )
        }
      }
    }
  }
}

fn main() {
  any_length_in_any_summary()
  hourly_reports_for_a_year()
  three_days_in_a_large_budget()
  a_sensor_that_repeats_its_value()
}
