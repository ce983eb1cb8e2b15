// The memory that adding readings asks for.
import sim
import ./helpers { summary_of, trillion }
import ./samples { read_back }
import ./plateaus { Budget, Summary }

test "a full summary of fifty segments takes no more memory after a restart" {
  var restored = read_back(summary_of(50, List.filled_by(1000, at => at)), :as_bytes)
  expect sim.bytes_allocated(() => restored.add(0)) == 0
}

// Four Ints, and an optional i128.
const segment_bytes = 4 * 8 + 24

// A list that has any room may be given room for this many items.
const least_room = 4

// Where a summary came from, which decides how much spare room it has.
type Origin = built | copied | read_from_bytes | read_from_json

fn summary_from(origin: Origin, budget: Budget, readings: [Int]) -> Summary {
  built = summary_of(budget, readings)
  match origin {
    :built => built
    :copied => copy built
    :read_from_bytes => read_back(built, :as_bytes)
    :read_from_json => read_back(built, :as_json)
  }
}

fn bytes_to_add(edit summary: Summary, readings: [Int]) -> Int {
  sim.bytes_allocated(() => {
    for reading in readings { summary.add(reading) }
  })
}

test "a summary that has reached its budget never asks for more memory" (later: List<Int>) {
  for origin in Origin.all {
    for budget in 1..=70 {
      var summary = summary_from(origin, budget, List.filled_by(budget, at => at))
      expect bytes_to_add(edit summary, later) == 0
    }
  }
}

test "a summary only asks for the memory of the segments that its budget still has room for" {
  origin = each(Origin.all)
  for budget in 1..=70 {
    readings = List.filled_by(budget + 2, at => at)
    for count in 0..budget {
      var summary = summary_from(origin, budget, readings[..count])
      room = max(budget, least_room) - count
      expect bytes_to_add(edit summary, readings[count..]) <= room * segment_bytes
    }
  }
}

test "a huge budget only takes memory as the readings arrive" {
  var summary = Summary.new(Int.max_value())
  taken = bytes_to_add(edit summary, List.filled(1000, 0))
  expect 1000 * segment_bytes <= taken <= 2000 * segment_bytes
}

// Each request may copy every segment, so one for each reading would make filling it quadratic.
test "a summary that's filling only asks for memory each time that it doubles" {
  var summary = Summary.new(1000), requests = 0
  for reading in 0..1000 {
    if bytes_to_add(edit summary, [reading]) > 0 { requests += 1 }
  }

  expect requests <= 1 + summary.budget.bit_width()
}

test "a held reading only asks for the memory of the segments that the budget has room for" {
  origin = each(Origin.all)
  for budget in 1..=70 {
    for count in [0, budget / 2, budget] {
      var summary = summary_from(origin, budget, List.filled_by(count, at => at))
      room = if count == budget { 0 } else { max(budget, least_room) - count }
      expect sim.bytes_allocated(() => summary.add_held(0, trillion)) <= room * segment_bytes
    }
  }
}
