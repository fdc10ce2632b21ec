// Checks that no float is nearer to a span's true mean than the one that it gives. The distances
// are exact, and are worked out without dividing.

import big { Integer }
import wavelet { Fraction, Span }
import ./helpers { synopsis_of }

// A mean is 0 or at least 2^-127, so it and the floats beside it are whole once they're scaled.
const scale_bits = 200

// How far a float is from the mean, times a factor that depends only on the span.
fn distance(span: Span, float: F64) -> Integer {
  text = "{span.sum}"
  (whole, after_point) = text.cut('.')
  places = after_point else ""
  digits = Integer.parse_decimal(whole + places) else panic("it's a number")
  scaled = Integer.from_float(float * F64(2).powi(scale_bits)) else panic("it's finite")
  implied_digits = scaled.mul_int(span.end - span.start).mul(Integer.from_int(10).pow(places.size))
  implied_digits.sub(digits.shl(scale_bits)).abs()
}

fn expect_nearest_mean(span: Span) {
  mean = span.mean()
  if mean == 0.0 {
    expect span.sum == Fraction.of(0) and mean.bits() == 0
    return
  }

  for neighbor in [mean.bits() - 1, mean.bits() + 1] {
    order = distance(span, mean).compare(distance(span, F64.from_bits(neighbor)))
    expect order < 0 or (order == 0 and mean.bits() % 2 == 0)
  }
}

test "any span's mean is the nearest float" (span: Span) { expect_nearest_mean(span) }

test "an overview's means are the nearest floats" (values: List<Int>, budget: u8) {
  synopsis = synopsis_of(values, budget)
  for count in 1..=5 {
    for span in synopsis.overview(count) { expect_nearest_mean(span) }
  }
}

test "the mean is the nearest float at ties, and for the widest spans" {
  width = each(1, 3, (1 << 53) + 1, Int.max_value())
  value = each(Int.min_value(), -(1 << 53) - 3, 0, 1, (1 << 53) + 1, Int.max_value())
  sum = Fraction.of(i128(value) * width + each(-1, 0, 1))
  expect_nearest_mean(Span { start: 0, end: width, sum })
}
