fn between(low: Int, high: Int) -> Segment { Segment { start: 3, end: 8, low, high } }

test "the level is halfway from low to high" {
  segment = between(10, 20)
  expect segment.size() == 5 and segment.spread() == 10
  expect segment.level() == 15 and segment.error_bound() == 5
}

test "a flat segment has no error" {
  expect between(7, 7).level() == 7 and between(7, 7).error_bound() == 0
}

test "an odd spread rounds the level down and the error bound up, on both sides of zero" {
  expect between(2, 5).level() == 3 and between(2, 5).error_bound() == 2
  expect between(-5, -2).level() == -4 and between(-5, -2).error_bound() == 2
}

test "a segment can reach from the least Int to the greatest" {
  segment = between(Int.min_value(), Int.max_value())
  expect segment.spread() == 0xffff_ffff_ffff_ffff
  expect segment.level() == -1 and segment.error_bound() == 0x8000_0000_0000_0000
}
