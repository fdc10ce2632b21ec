import big { Integer }

fn units_of(number: Fraction) -> Integer {
  whole = Integer.from_i128(number.high).shl(64).add(Integer.from_i128(number.middle))
  whole.shl(64).add(Integer.from_i128(number.low))
}

const extremes: List<i128> = [
  i128.min_value(),
  -units_in_one,
  -1,
  0,
  1,
  units_in_one - 1,
  units_in_one,
  i128.max_value(),
]

test "a product is exact" (a: i128, b: i128) {
  expect units_of(product(a, b)) == Integer.from_i128(a).mul(Integer.from_i128(b))
}

test "a product is exact at the edges of each word" {
  (a, b) = (each(extremes), each(extremes))
  expect units_of(product(a, b)) == Integer.from_i128(a).mul(Integer.from_i128(b))
}

test "sums and differences carry from one word to the next" {
  (a, b) = (product(each(extremes), 3), product(each(extremes), units_in_one + 1))
  expect units_of(a.plus(b)) == units_of(a).add(units_of(b))
  expect units_of(a.minus(b)) == units_of(a).sub(units_of(b))
}

test "fractions compare by their value" {
  minus_half = product(units_in_one / 2, -1)
  expect Fraction.of(-1) < minus_half < Fraction.of(0) < product(1, 1) < Fraction.of(1)
  expect minus_half.plus(minus_half) == Fraction.of(-1)
}
