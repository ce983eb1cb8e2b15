// A program that uses the package. It keeps ten years of a freezer's hourly temperatures, in tenths
// of a degree, in eight segments, and then asks when the food may have thawed, and what its
// third year was like.
import plateaus { Bounds, Summary }
import random

const year = 365 * 24
const hours = 10 * year
const freezing = 0

// The temperature at this hour, apart from the sensor's noise.
table temperature(hour: Int) -> Int {
  0..=20_999      => -180
  21_000..=21_017 => 40  // A power cut
  21_018..=49_999 => -180
  50_000..=69_999 => -120  // A worn door seal
  70_000..=70_099 => -2    // A failing compressor
  else            => -200
}

fn shown(bounds: Bounds<Int>) -> Text {
  if bounds.at_least == bounds.at_most { return "{bounds.at_least}" }
  "{bounds.at_least} to {bounds.at_most}"
}

fn main() {
  var summary = Summary.new(8), noise = random.new(1)
  for hour in 0..hours { summary.add(temperature(hour) + noise.below(11) - 5) }

  Console.print("{summary.count()} readings in {summary.segments.size} segments:")
  for segment in summary.segments {
    span = "{segment.start} to {segment.end - 1}"
    Console.print("  hours {span.pad_end(14)}  {segment.level()} ± {segment.error_bound()}")
  }

  third_year = summary.stretch(2 * year, 3 * year)
  Console.print("In the third year:")
  Console.print("  warmest       {shown(third_year.greatest())}")
  Console.print("  mean          {shown(third_year.mean())}")
  Console.print("  hours thawed  {shown(third_year.count_above(freezing))}")

  for crossing in summary.crossings(freezing) {
    Console.print(match crossing {
      :rise(hour) => "It thawed at hour {hour}."
      :fall(hour) => "It froze at hour {hour}."
      :within(first, last) => "It crossed freezing at least once in hours {first} to {last}."
    })
  }
}
