#!/bin/sh
# Releases a user's program whose own claims rest on the package's. That proves the package's lemmas
# again from outside, which can fail even where its own proofs and test/release.sh pass.
set -eu

package=$PWD
work=$(mktemp -d)
trap 'rm -rf "$work"' EXIT
stet new "$work/device" tool empty >/dev/null
cd "$work/device"
stet add "$package" local/plateaus >/dev/null

cat >src/main.stet <<'END'
must not panic

import local/plateaus { Bounds, Crossing, Segment, Summary, are_readings_of, series_fits }

pub proof fn first_fits(segments: [Segment], series: [Int]) {
  require series_fits(segments, series), segments.size > 0

  claim are_readings_of(segments[0], series[segments[0].start..segments[0].end])
  claim series[segments[0].start] >= segments[0].low
}

fn minute(reading: Int) -> Summary {
  claim succeeds and result.count() == 60

  var summary = Summary.new(50)
  summary.add(0)
  summary.add_held(reading, length: 59)
  summary
}

fn thaws(summary: Summary) -> List<Crossing> {
  claim every i in 1..result.size { result[i - 1].last() < result[i].first() }

  summary.crossings(0)
}

fn mean(summary: Summary) -> Bounds<Int> {
  claim succeeds == (summary.count() > 0)
  claim if succeeds {
    result.at_least * summary.count() <= summary.stretch(0, summary.count()).total().at_least
  }

  summary.stretch(0, summary.count()).mean()
}

fn main() {
  summary = minute(Env.args().size)
  Console.print("{thaws(summary)} {mean(summary)}")
}
END
stet release
