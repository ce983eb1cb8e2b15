import ./helpers {
  SmallBudget, SmallReading, between, exactly, means, small_series, spans, summary_of,
  three_plateaus, totals, trillion,
}
import ./samples { Form, old_three_plateaus, read_back, read_save }

test "a held reading counts in full, before or after saving" {
  var built = summary_of(3, three_plateaus)
  built.add_held(500, 1000)
  for summary in [copy built, read_back(built, :as_bytes), read_back(built, :as_json)] {
    expect summary.count() == 1009 and spans(summary) == "0..7:20/82 7..9:19/21 9..1009:500/500"
    expect totals(summary) == [326, 40, 500_000] and summary.crossings(100) == [:rise(9)]

    edge = summary.stretch(8, 12)
    expect edge.least() == between(19, 21) and edge.greatest() == exactly(500)
    expect edge.total() == between(1519, 1521) and edge.count_above(100) == exactly(3)
  }
}

test "a held reading joins the last segment if that's the tightest pair" {
  var summary = summary_of(3, three_plateaus)
  summary.add_held(20, 98)
  expect spans(summary) == "0..4:20/22 4..7:80/82 7..107:19/21"
  expect totals(summary) == [83, 243, 2000] and summary.segments[2].mean() == 20
}

test "a length of 0 records nothing, a negative one is refused, and 1 is a single reading" {
  usual = summary_of(3, three_plateaus)
  var summary = copy usual
  summary.add_held(500, 0)
  expect summary == usual

  for length in [-1, Int.min_value()] {
    expect summary.add_held(500, length) fails NegativeLength { length }
    expect summary == usual
  }

  summary.add_held(500, 1)
  expect summary == summary_of(3, three_plateaus + [500])
  expect spans(summary) == "0..7:20/82 7..9:19/21 9..10:500/500"
}

test "a negative length is named in its refusal" {
  expect "{NegativeLength { length: -5 }}" == "a reading can't hold for -5 positions"
}

test "held readings give a mean over time" {
  var summary = summary_of(3, [-180, -178, -181])
  summary.add_held(40, 600)
  summary.add_held(-180, 86_400)
  expect spans(summary) == "0..3:-181/-178 3..603:40/40 603..87003:-180/-180"
  expect summary.crossings(0) == [:rise(3), :fall(603)]

  all = summary.stretch(0, 87_003)
  expect all.total() == exactly(-15_528_539) and all.mean() == between(-179, -178)
  expect all.count_above(0) == exactly(600)
}

test "a length of a trillion is recorded at once" {
  var summary = summary_of(50, List.filled_by(50, at => 10 * at))
  summary.add_held(1000, trillion)
  expect summary.segments.size == 50 and summary.segments[0].end == 2
  last = summary.segments[49]
  expect last.start == 50 and last.end == trillion + 50 and last.total() == 1000 * trillion
}

test "the step after a trillion positions is answered exactly" {
  var summary = summary_of(3, [0, 20])
  summary.add_held(100, trillion)
  summary.add_held(-100, 5)
  expect summary.crossings(10) == [:within(1, 2), :fall(trillion + 2)]

  step = summary.stretch(trillion, trillion + 5)
  expect step.least() == exactly(-100) and step.greatest() == exactly(100)
  expect step.total() == exactly(-100) and step.mean() == exactly(-20)
  expect step.count_above(10) == exactly(2)
}

test "a held reading may take the last position, and is refused whole if it would go past it" {
  (least, greatest) = (Int.min_value(), Int.max_value())
  var summary = Summary.new(1)
  summary.add_held(greatest, greatest - 1)
  almost_full = copy summary
  for length in [2, greatest] {
    expect summary.add_held(least, length) fails Full {}
    expect summary == almost_full
  }

  summary.add_held(least, 1)
  expect summary.count() == greatest and means(summary) == [9223372036854775805]
  expect totals(summary) == [85070591730234615828950163710522949634]

  full = copy summary
  summary.add_held(least, 0)
  expect summary.add_held(least, 1) fails Full {}
  expect summary == full
}

test "a summary that the first version saved takes held readings" {
  var summary = old_three_plateaus(each(Form.all))
  summary.add_held(20, 98)
  summary.add_held(500, 5)
  expect spans(summary) == "0..7:20/82 7..107:19/21 107..112:500/500"
  expect totals(summary) == [none, 2000, 2500]
}

test "a held reading merges an old save's equal neighbors, and keeps their settled totals" {
  saved = `{"budget":3,"segments":[{"start":0,"end":3,"low":5,"high":5},`
    + `{"start":3,"end":7,"low":5,"high":5},{"start":7,"end":10,"low":1,"high":9}]}`
  var summary = read_save(saved, :as_json)
  summary.add_held(20, 4)
  expect spans(summary) == "0..7:5/5 7..10:1/9 10..14:20/20" and totals(summary) == [35, none, 80]

  all = summary.stretch(0, 14)
  expect all.total() == between(126, 134) and all.count_above(5) == between(12, 13)
}

test "a lasting step survives 24 spikes in a budget of 50, and is lost at the 25th" {
  var summary = Summary.new(50)
  summary.add_held(0, 1000)
  summary.add_held(100, 1000)
  for _ in 0..25 {
    expect summary.crossings(50) == [:rise(1000)]
    summary.add(1000)
    summary.add_held(100, 10)
  }

  expect summary.crossings(50) == [:within(1, 2000)]
  expect spans(summary).starts_with("0..2000:0/100 ") and totals(summary)[0] == 100_000
}

test "a held reading merges nothing while there's room, so its summary reads back" {
  var summary = Summary.new(3)
  summary.add_held(5, 2)
  expect spans(summary) == "0..1:5/5 1..2:5/5"
  expect read_back(summary, each(Form.all)) == summary

  summary.add_held(5, 98)
  expect spans(summary) == "0..98:5/5 98..99:5/5 99..100:5/5"
  summary.add_held(9, 100)
  expect spans(summary) == "0..100:5/5 100..199:9/9 199..200:9/9"
  expect read_back(summary, each(Form.all)) == summary
}

test "a held reading merges equal neighbors from the oldest on, one pair for each position" {
  (length, expected) = each(
    (2, "0..2:1/1 2..3:9/9 3..5:4/4 5..6:4/4 6..7:7/7 7..8:7/7"),
    (5, "0..2:1/1 2..3:9/9 3..6:4/4 6..9:7/7 9..10:7/7 10..11:7/7"),
  )
  var summary = summary_of(6, [1, 1, 9, 4, 4, 4])
  summary.add_held(7, length)
  expect spans(summary) == expected
}

test "the longest length is recorded at once, however much room there is" {
  (budget, reading) = (each(1, 2, 50), each(Int.min_value(), Int.max_value()))
  for count in 0..=budget {
    var summary = summary_of(budget, List.filled(count, 0))
    length = Int.max_value() - count
    summary.add_held(reading, length)
    expect summary.count() == Int.max_value() and summary.segments.size == budget
    expect summary.stretch(0, Int.max_value()).total() == exactly(i128(reading) * length)
  }
}

type SmallLength = Int where 0 <= it <= 15

test "held readings are the same as single ones, on a new summary or an old save" (
  budget: SmallBudget,
  before: List<SmallReading>,
  reports: List<(SmallReading, SmallLength)>,
) {
  var held = without_totals(summary_of(budget, before.map(reading => Int(reading))))
  var single = copy held
  for (reading, length) in reports {
    held.add_held(reading, length)
    for _ in 0..length { single.add(reading) }
    expect held == single
  }
}

test "a held reading is the same as single ones, after every series of five small numbers" {
  budget = each(1..=7)
  for readings in small_series() {
    for reading in 0..=4 {
      before = summary_of(budget, readings)
      var single = copy before
      for length in 1..=budget + 2 {
        var held = copy before
        held.add_held(reading, length)
        single.add(reading)
        expect held == single
      }
    }
  }
}
