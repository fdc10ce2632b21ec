import big { Integer }

fn units_of(number: Fraction) -> Integer {
  whole = Integer.from_i128(number.high).shl(64).add(Integer.from_i128(number.middle))
  whole.shl(64).add(Integer.from_i128(number.low))
}

const extremes: List<i128> = [
  i128.min_value(),
  -units_in_one,
  -1,
  0,
  1,
  units_in_one - 1,
  units_in_one,
  i128.max_value(),
]

test "a product is exact" (a: i128, b: i128) {
  expect units_of(product(a, b)) == Integer.from_i128(a).mul(Integer.from_i128(b))
}

test "a product is exact at the edges of each word" {
  (a, b) = (each(extremes), each(extremes))
  expect units_of(product(a, b)) == Integer.from_i128(a).mul(Integer.from_i128(b))
}

test "sums and differences carry from one word to the next" {
  (a, b) = (product(each(extremes), 3), product(each(extremes), units_in_one + 1))
  expect units_of(a.plus(b)) == units_of(a).add(units_of(b))
  expect units_of(a.minus(b)) == units_of(a).sub(units_of(b))
}

const least = Fraction { high: i128.min_value(), middle: 0, low: 0 }
const most = Fraction { high: i128.max_value(), middle: u64.max_value(), low: u64.max_value() }

test "a sum that only just fits is answered" {
  expect least.plus(Fraction.of(1)).plus(Fraction.of(-1)) == least
}

test "a difference that only just fits is answered" {
  expect Fraction.of(0).minus(least.plus(product(1, 1))) == most
}

test "fractions compare by their value" {
  minus_half = product(units_in_one / 2, -1)
  expect Fraction.of(-1) < minus_half < Fraction.of(0) < product(1, 1) < Fraction.of(1)
  expect minus_half.plus(minus_half) == Fraction.of(-1)
}

fn eighths(count: Int) -> Fraction { product(units_in_one / 8, count) }

test "a fraction is written with all of its places" {
  expect "{eighths(0)} {eighths(24)} {eighths(-24)}" == "0 3 -3"
  expect "{eighths(19)} {eighths(-19)} {eighths(-1)}" == "2.375 -2.375 -0.125"
  expect "{product(1, 1)}" == "0.0000000000000000000542101086242752217003726400434970855712890625"
  expect "{Fraction.of(i128.min_value())}" == "-170141183460469231731687303715884105728"
}

test "rounding goes to the nearest whole number, and a half goes to the even one" {
  rounded = [3, 4, 5, 12, 20, -3, -4, -5, -12, -20].map(n => eighths(n).round())
  expect rounded == [0, 0, 1, 2, 2, 0, 0, -1, -2, -2].map(n => Fraction.of(n))
}

test "only a whole number that fits becomes an Int" {
  n = each(Int.min_value(), -1, 0, Int.max_value())
  expect Fraction.of(n).to_int() == n
  expect Fraction.of(n).plus(eighths(1)).to_int() is none
  expect Fraction.of(i128(Int.max_value()) + 1).to_int() is none
  expect Fraction.of(i128(Int.min_value()) - 1).to_int() is none
  expect Fraction.of(units_in_one).to_int() is none
}

test "a fraction becomes the nearest float" (count: Int) {
  expect eighths(count).to_float() == F64(count) / 8.0
}

// Every digit is written, so the text is a second, independent way to the number.
fn expect_faithful_text_and_float(number: Fraction) {
  text = "{number}"
  (whole, after_point) = text.cut('.')
  places = after_point else ""
  digits = Integer.parse_decimal(whole + places) else panic("it's a number")
  expect digits.shl(64) == units_of(number).mul(Integer.from_int(10).pow(places.size))
  expect not text.ends_with(".") and not places.ends_with("0")
  expect text.to_float() == number.to_float()
}

test "any fraction's text is exact, and its float is the nearest" (number: Fraction) {
  expect_faithful_text_and_float(number)
}

test "text and floats are right at the edges of each word" {
  words: List<u64> = [0, 1, 1 << 63, u64.max_value()]
  number = Fraction { high: each(extremes), middle: each(words), low: each(words) }
  expect_faithful_text_and_float(number)
}
