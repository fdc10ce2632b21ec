// Summarizes a day of readings from a power meter, one for each second, and then asks about them.

import random
import wavelet { Span, Synopsis }

const hour = 3600
const day = 24 * hour

// The house draws a steady load, apart from a kettle at 7:00 and an oven from 18:00 to 19:30.
fn watts_at(second: Int) -> Int {
  if 7 * hour <= second < 7 * hour + 180 { return 2200 }
  if 18 * hour <= second < 19 * hour + 1800 { return 1500 }
  200
}

fn print_bar(span: Span) {
  bar = "#".repeat((span.mean() / 50.0).round().to_int_clamped(0, 60))
  Console.print(
    "{(span.start / hour).zero_pad(2)}:00 {span.mean().to_fixed(0).pad_start(5)} W {bar}"
  )
}

fn main() {
  var synopsis = Synopsis.new(budget: 64), noise = random.new(1)
  for second in 0..day { synopsis.add(watts_at(second) + noise.below(11) - 5) }

  typical_error = (synopsis.squared_error().to_float() / F64(synopsis.size)).sqrt()
  Console.print("Kept {synopsis.details().size} details of {synopsis.size} readings.")
  Console.print("Root mean square error: {typical_error.to_fixed(1)} W")
  Console.print("Whole day, exactly: {synopsis.total()} J")

  kettle = synopsis.value_at(7 * hour + 60) else panic("7:01 is in the day")
  evening = synopsis.range_sum(18 * hour, 22 * hour) else panic("the evening is in the day")
  Console.print("At 07:01: about {kettle.round()} W")
  Console.print("From 18:00 to 22:00: about {evening.round()} J")

  for span in synopsis.overview(12) { print_bar(span) }
}
