#!/bin/sh
# Adds the package to a separate project, as a user would, and releases programs that must not panic
# and have no claims of their own. The package's own proofs can pass where such a release is refused.
set -eu

package=$PWD
work=$(mktemp -d)
trap 'rm -rf "$work"' EXIT
stet new "$work/device" tool empty >/dev/null
cd "$work/device"
stet add "$package" local/plateaus >/dev/null

# Releases the program that's on standard input.
release() {
  echo "Releasing a program that $1"
  cat >src/main.stet
  stet release
}

release "adds a reading" <<'END'
must not panic

import local/plateaus { Summary }

fn main() {
  var summary = Summary.new(50)
  summary.add(20)
}
END

release "adds a held reading" <<'END'
must not panic

import local/plateaus { Summary }

fn main() {
  var summary = Summary.new(50)
  summary.add_held(20, length: 60)
}
END

release "records a day and asks about it" <<'END'
must not panic

import local/plateaus { Full, NegativeLength, Summary }

fn main() {
  var summary = Summary.new(3)
  for reading in [-180, -178, -181] { summary.add(reading) }
  summary.add_held(40, length: 600)
  summary.add_held(-180, length: 86_400)
  summary.add_held(7, length: -1) catch NegativeLength(e) { Console.print("{e}") }
  summary.add_held(7, length: 9223372036854775807) catch Full(e) { Console.print("{e}") }

  for each in summary.segments {
    Console.print("{each.start}..{each.end}: size {each.size()}, spread {each.spread()}")
    Console.print("  level {each.level()} ± {each.error_bound()}")
    if each.total() is some(total) { Console.print("  total {total}") }
    if each.mean() is some(mean) { Console.print("  mean {mean}") }
  }

  for crossing in summary.crossings(0) {
    Console.print("crossed at {crossing.first()} to {crossing.last()}")
  }

  all = summary.stretch(0, summary.count())
  Console.print("least {all.least().at_least} to {all.least().at_most}")
  Console.print("greatest {all.greatest().at_least} to {all.greatest().at_most}")
  Console.print("total {all.total().at_least} to {all.total().at_most}")
  Console.print("mean {all.mean().at_least} to {all.mean().at_most}")
  Console.print("above {all.count_above(0).at_least} to {all.count_above(0).at_most}")
}
END

out/main >printed
diff -u - printed <<'END'
a reading can't hold for -1 positions
the summary has no position left for another reading
0..3: size 3, spread 3
  level -180 ± 2
  total -539
  mean -180
3..603: size 600, spread 0
  level 40 ± 0
  total 24000
  mean 40
603..87003: size 86400, spread 0
  level -180 ± 0
  total -15552000
  mean -180
crossed at 3 to 3
crossed at 603 to 603
least -181 to -181
greatest 40 to 40
total -15528539 to -15528539
mean -179 to -178
above 600 to 600
END

# The prover knows nothing of this one's numbers or its summary, so it can't rule out any path.
release "makes every call, on any input" <<'END'
must not panic

import bytes
import io
import json
import local/plateaus { Budget, Full, InvalidStretch, NegativeLength, Summary }

fn record(edit summary: Summary, reading: Int, length: Int) {
  summary.add(reading) catch Full(e) { Console.print("{e}") }
  summary.add_held(reading, length) catch NegativeLength(e) { Console.print("{e}") }
}

fn ask(summary: Summary, start: Int, end: Int, level: Int) {
  Console.print("{summary.count()} {summary.budget}")
  for segment in summary.segments {
    Console.print("{segment.size()} {segment.spread()} {segment.level()} {segment.error_bound()}")
    if segment.total() is some(total) { Console.print("{total}") }
    if segment.mean() is some(mean) { Console.print("{mean}") }
  }

  for crossing in summary.crossings(level) { Console.print("{crossing.first()} {crossing.last()}") }

  stretch = summary.stretch(start, end) catch InvalidStretch(e) { return Console.print("{e}") }
  Console.print("{stretch.least()} {stretch.greatest()} {stretch.total()} {stretch.mean()}")
  Console.print("{stretch.count_above(level)}")
}

fn restored(saved: [u8]) -> Summary? {
  bytes.try_decode<Summary>(saved) else json.try_decode<Summary>(saved.utf8_lossy())
}

fn main() {
  numbers = Env.args().filter_map(arg => arg.to_int())
  [budget, length, start, end, level, ..] = numbers else return
  empty = Summary.new(Budget.of(budget) else return)
  var summary = restored(io.read_stdin()) else copy empty
  for reading in numbers { record(edit summary, reading, length) }
  ask(summary, start, end, level)
  Console.print("{summary == empty} {bytes.encode(summary).size} {json.encode(summary)}")
}
END

# A method that's added to the package has to be added to that program too, on a variable that's
# named for its type. Users can't reach Distances.
for method in $(sed -n 's/^pub fn \([A-Za-z]*\.[a-z_0-9]*\).*/\1/p' "$package"/*.stet); do
  case $method in Distances.*) continue ;; esac
  grep -qiF "$method(" src/main.stet || { echo "The last program doesn't call $method."; exit 1; }
done
