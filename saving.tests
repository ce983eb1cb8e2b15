// Saving a summary, reading what any version saved, and refusing what none could have.
import bytes
import codec
import json
import ./helpers { SmallBudget, between, exactly, means, summary_of, totals }
import ./samples {
  Form, from_hex, old_three_plateaus, read_back, read_sample, read_save, samples,
  samples_with_totals, samples_without_totals, try_read_save,
}
import ./plateaus { Full, Summary, without_totals }

test "a summary that's saved and read back carries on as if it hadn't been" (
  budget: SmallBudget,
  before: List<Int>,
  after: List<Int>,
) {
  saved = summary_of(budget, before)
  var restored = read_back(saved, :as_bytes)
  expect read_back(saved, :as_json) == saved
  for reading in after { restored.add(reading) }
  expect restored == summary_of(budget, before + after)
}

test "a summary with no position left is still full when it's read back" {
  last = Int.max_value() - 1
  var full = Summary.new(2)
  full.add_held(1, length: last)
  full.add(-1)

  var restored = read_back(full, each(Form.all))
  expect restored.add(0) fails Full {}
  expect restored == full and restored.crossings(0) == [:fall(last)]
  expect restored.stretch(last - 1, last + 1).total() == exactly(0)
}

test "what the first version saved still reads back" {
  for sample in samples_without_totals {
    expected = without_totals(summary_of(sample.budget, sample.readings))
    expect read_sample(sample, :as_bytes) == expected
    expect read_sample(sample, :as_json) == expected
  }
}

test "a summary is written with its totals, and reads back with them" {
  for sample in samples_with_totals {
    summary = summary_of(sample.budget, sample.readings)
    expect codec.hex(bytes.encode(summary)) == sample.hex
    expect json.encode(summary) == sample.json
    expect read_sample(sample, :as_bytes) == summary
    expect read_sample(sample, :as_json) == summary
  }
}

test "an old save has only the totals that are settled, and unknown ones stay unknown" {
  var summary = old_three_plateaus(each(Form.all))
  expect totals(summary) == [none, none, 40] and means(summary) == [none, none, 20]
  summary.add(20)
  summary.add(500)
  restored = read_back(summary, each(Form.all))
  expect restored.segments.map(segment => segment.end) == [7, 10, 11]
  expect totals(restored) == [none, 60, 500]
}

test "a save may have totals for only some of its segments" {
  saved = `{"budget":3,"segments":[{"start":0,"end":4,"low":20,"high":22,"recorded_total":"83"},`
    + `{"start":4,"end":7,"low":80,"high":82},`
    + `{"start":7,"end":9,"low":19,"high":21,"recorded_total":"40"}]}`
  summary = read_save(saved, :as_json)
  expect totals(summary) == [83, none, 40]

  all = summary.stretch(0, 9)
  expect all.total() == between(365, 367) and all.mean() == between(40, 41)
  expect all.count_above(81) == between(1, 2)
}

test "a settled total isn't saved or compared until its segment is merged" {
  saved = `{"budget":1,"segments":[{"start":0,"end":2,"low":19,"high":21}]}`
  var restored = read_save(saved, :as_json), built = summary_of(1, [19, 21])
  expect totals(restored) == [40] and json.encode(restored) == saved and restored != built

  restored.add(20)
  built.add(20)
  expect restored == built and json.encode(restored).contains(`"recorded_total":"60"`)
}

test "an old save takes more readings, and merges as it would have with its totals" (
  budget: SmallBudget,
  before: List<Int>,
  after: List<Int>,
) {
  var summary = without_totals(summary_of(budget, before))
  unsettled = summary.segments.filter(each => each.size() > 2 and each.low < each.high)
  for reading in after { summary.add(reading) }

  complete = summary_of(budget, before + after)
  expect without_totals(summary) == without_totals(complete)
  for i, segment in complete.segments {
    is_unknown = unsettled.any(each => segment.start <= each.start < segment.end)
    expect summary.segments[i].total() == if is_unknown { none } else { segment.total() }
  }
}

test "a saved total is refused if no readings could give it" {
  sample = samples_with_totals[1]
  for total in 81..=87 {
    // The first segment's total is the only 83 in either form.
    saved = from_hex(sample.hex).replace([83], [u8(total)])
    summary = try_read_save(sample.json.replace("83", "{total}"), :as_json)
    expect try_read_save(saved, :as_bytes) == summary
    if 82 <= total <= 86 {
      expect summary is some(accepted) and totals(accepted) == [total, 243, 40]
    } else {
      expect summary is none
    }
  }
}

test "a saved total is refused if it isn't the one that's settled, however large it is" {
  (end, high, settled) = each((1, 5, 5), (2, 8, 13), (4, 5, 20))
  for total in [i128.min_value(), settled - 1, settled, settled + 1, i128.max_value()] {
    fields = "\"start\":0,\"end\":{end},\"low\":5,\"high\":{high},\"recorded_total\":\"{total}\""
    summary = try_read_save(`{"budget":1,"segments":[{` + fields + "}]}", :as_json)
    expect (summary is not none) == (total == settled)
  }
}

test "a saved summary that's cut short anywhere is refused" {
  for sample in samples {
    saved = from_hex(sample.hex)
    for size in 0..saved.size { expect try_read_save(saved[..size], :as_bytes) is none }
    for size in 0..sample.json.size { expect try_read_save(sample.json[..size], :as_json) is none }
  }
}

test "a saved summary with anything after it is refused" {
  for sample in samples {
    for extra in ["00", "ff", sample.hex] {
      expect try_read_save(from_hex(sample.hex + extra), :as_bytes) is none
    }
  }
}

// Reads a summary, given the start, end, low and high of each segment. It's spelled out by hand in
// both formats, which have to agree. A number from 0 to 23 is written as that one byte.
fn is_readable(budget: u8, rows: [(u8, u8, u8, u8)]) -> Bool {
  segments = rows.map(((start, end, low, high)) => {
    "\{\"start\":{start},\"end\":{end},\"low\":{low},\"high\":{high}}"
  })

  from_json = try_read_save("\{\"budget\":{budget},\"segments\":[{segments.join(",")}]}", :as_json)

  var saved = from_hex("82ee813299")  // A record of `segments` and `budget`
  if rows.is_empty() {
    saved.push(0x60)
  } else {
    saved.push(0xa0 + u8(rows.size))
    saved.extend(from_hex("04241fd025f4612084"))  // Rows of `end`, `low`, `start` and `high`
    for (start, end, low, high) in rows { saved.extend([end, low, start, high]) }
  }

  saved.push(budget)
  expect try_read_save(saved, :as_bytes) == from_json
  from_json is not none
}

test "a saved summary that breaks a rule is refused" {
  expect is_readable(2, [(0, 2, 1, 5), (2, 3, 7, 7)])
  expect is_readable(3, [(0, 1, 1, 1), (1, 2, 7, 7)]) and is_readable(1, [(0, 2, 1, 5)])
  expect is_readable(1, []) and not is_readable(0, [])
  expect not is_readable(2, [(2, 3, 7, 7), (0, 2, 1, 5)])  // Out of order
  expect not is_readable(1, [(0, 2, 1, 5), (2, 3, 7, 7)])  // Over budget
  expect not is_readable(3, [(0, 2, 1, 5), (2, 3, 7, 7)])  // Merged while there was room
  expect not is_readable(2, [(0, 2, 1, 5), (3, 4, 7, 7)])  // A gap
  expect not is_readable(2, [(0, 2, 1, 5), (1, 3, 7, 7)])  // An overlap
  expect not is_readable(1, [(1, 2, 5, 5)])                // No position 0
  expect not is_readable(1, [(0, 0, 5, 5)])                // No readings
  expect not is_readable(1, [(0, 2, 5, 1)])                // A low above the high
  expect not is_readable(1, [(0, 1, 1, 5)])                // One reading with two values
}

test "with any one byte changed, a saved summary is refused or still keeps the rules" {
  var accepted = 0
  for sample in samples {
    saved = from_hex(sample.hex)
    for at in 0..saved.size {
      for byte in 0..256 {
        var damaged = copy saved
        damaged[at] = u8(byte)
        summary = try_read_save(damaged, :as_bytes) else continue
        if damaged != saved { accepted += 1 }

        var position = 0
        for each in summary.segments {
          expect position == each.start < each.end and each.low <= each.high
          if each.total() is some(total) {
            others = i128(each.size() - 1)
            expect each.high + others * each.low <= total <= each.low + others * each.high
          }

          position = each.end
        }

        expect summary.segments.size == min(summary.budget, position)
      }
    }
  }

  // There's no checksum, so damage that leaves a possible summary gets through.
  expect accepted > 0
}
