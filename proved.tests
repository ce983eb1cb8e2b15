// A law says nothing if no series meets its conditions, so here is one that does.
test "three noisy plateaus keep their steps in a budget of three" {
  readings = [10, 12, 11, 10, 15, 30, 32, 31]
  summary = summarize_steps(3, readings, [0, 0, 0, 0, 1, 2, 2, 2], 2)
  expect summary.segments.map(segment => segment.start) == [0, 4, 5]
}
