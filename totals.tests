// The totals and means that a summary keeps. saving.tests has those of an earlier version's save.
import ./helpers { means, spans, summary_of, three_plateaus, totals }
import ./samples { Form, read_back }

test "each segment keeps the total of its readings" {
  expect spans(summary_of(3, three_plateaus)) == "0..4:20/22 4..7:80/82 7..9:19/21"
  expect totals(summary_of(3, three_plateaus)) == [83, 243, 40]
  expect totals(summary_of(1, [0, 0, 0, 100, 0, 0, 0, 0, 0, 20])) == [120]
  expect totals(summary_of(1, [-3, -2])) == [-5]
}

test "a segment's mean comes from its total, and may be far from its level" {
  expect means(summary_of(3, three_plateaus)) == [21, 81, 20]
  spiky = summary_of(1, [0, 0, 0, 100, 0, 0, 0, 0, 0, 20]).segments[0]
  expect spiky.mean() == 12 and spiky.level() == 50
  pair = summary_of(1, [-3, -2]).segments[0]
  expect pair.mean() == -2 and pair.level() == -3
}

test "a total that's too large for an Int is exact, and is saved" {
  var summary = summary_of(1, List.filled(3, Int.max_value()))
  expect totals(summary) == [27670116110564327421] and means(summary) == [9223372036854775807]
  summary.add(Int.min_value())
  expect totals(summary) == [18446744073709551613] and means(summary) == [4611686018427387903]
  expect read_back(summary, each(Form.all)) == summary
}
