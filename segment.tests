// A segment of five readings, with no recorded total.
fn five_readings(low: Int, high: Int) -> Segment { Segment { start: 3, end: 8, low, high } }

test "the level is halfway from low to high" {
  segment = five_readings(10, 20)
  expect segment.size() == 5 and segment.spread() == 10
  expect segment.level() == 15 and segment.error_bound() == 5
}

test "a segment of equal readings has no error" {
  expect five_readings(7, 7).level() == 7 and five_readings(7, 7).error_bound() == 0
}

test "an odd spread rounds the level down and the error bound up, on both sides of zero" {
  expect five_readings(2, 5).level() == 3 and five_readings(2, 5).error_bound() == 2
  expect five_readings(-5, -2).level() == -4 and five_readings(-5, -2).error_bound() == 2
}

test "a segment can reach from the least Int to the greatest" {
  segment = five_readings(Int.min_value(), Int.max_value())
  expect segment.spread() == 0xffff_ffff_ffff_ffff
  expect segment.level() == -1 and segment.error_bound() == 0x8000_0000_0000_0000
}

test "a total that wasn't recorded is known only for two readings, or for equal ones" {
  expect five_readings(7, 7).total() == 35 and five_readings(7, 8).total() is none
  expect Segment { start: 3, end: 4, low: 7, high: 7 }.total() == 7
  expect Segment { start: 3, end: 5, low: 7, high: 9 }.total() == 16
  expect Segment { start: 3, end: 6, low: 7, high: 8 }.total() is none
}

test "joining an unknown total to a known one, on either side, gives an unknown total" {
  before = Segment { start: 2, end: 3, low: 7, high: 7, recorded_total: 7 }
  after = Segment { ..before, start: 8, end: 9 }
  expect joined(before, five_readings(7, 8)).total() is none
  expect joined(five_readings(7, 8), after).total() is none
  expect joined(joined(before, five_readings(8, 8)), after).total() == 54
}

test "the mean is the nearest whole number, and a half goes up, on both sides of zero" {
  (total, mean) = each((-7, -2), (-6, -1), (-5, -1), (-2, 0), (1, 0), (2, 1), (5, 1), (6, 2))
  expect Segment { start: 0, end: 4, low: -9, high: 9, recorded_total: total }.mean() == mean
}

test "the longest segments of the largest readings have a total and a mean" {
  reading = each(Int.min_value(), Int.max_value())
  segment = Segment { start: 0, end: Int.max_value(), low: reading, high: reading }
  expect segment.total() == i128(reading) * Int.max_value() and segment.mean() == reading
}
