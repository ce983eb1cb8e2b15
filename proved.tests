// The laws on examples. Only a call in laws/ can show that a series meets a law's conditions.
test "three noisy plateaus keep their steps in a budget of three" {
  readings = [10, 12, 11, 10, 15, 30, 32, 31]
  summary = summarize_steps(3, readings, [0, 0, 0, 0, 1, 2, 2, 2], 2)
  expect summary.segments.map(segment => segment.start) == [0, 4, 5]
}

test "with spare room, a step that's within the noise costs no larger step its position" {
  // A budget of 3 loses the step at position 1, as plateaus.tests shows.
  readings = [21, 50, 30, 20, 0, 20, 0, 20]
  summary = summarize_with_spare_room(5, readings, [0, 1, 1, 2, 2, 2, 2, 2], 3, 20)
  expect summary.segments.map(segment => segment.start) == [0, 1, 2, 4, 7]
}

test "clear steps cross a level exactly, unless it's inside a plateau's noise" {
  (readings, plateau) = ([10, 12, 11, 30, 32, 31, 15, 16], [0, 0, 0, 1, 1, 1, 2, 2])
  expect find_step_crossings(3, readings, plateau, 2, 20) == [:rise(3), :fall(6)]
  expect find_step_crossings(3, readings, plateau, 2, 30) == [:rise(3), :fall(6)]
  expect find_step_crossings(3, readings, plateau, 2, 31) == [:within(3, 6)]
  expect find_step_crossings(3, readings, plateau, 2, 16) == [:rise(3), :within(6, 7)]
}

test "the series that only just meet the laws' conditions get what the laws promise" {
  expect barely_clear_steps().segments.map(segment => segment.start) == [0, 3, 5]
  expect barely_clear_crossings() == [:rise(3), :fall(5)]
  expect barely_enough_room().segments.all(segment => segment.spread() <= 20)
  expect resumed_midway().segments[0].total() == 15
  expect asked_after_resuming() == resumed_midway()
  expect held_midway().segments.map(segment => segment.total()) == [0, 21]
}
