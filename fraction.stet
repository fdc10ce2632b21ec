// Exact numbers for a synopsis's answers and weights.
//
// The transform only ever divides by a power of two, so a fixed-point number holds its results
// without rounding. A float couldn't: it loses the last digits of an Int above 2^53, and would rank
// two close weights as equal.

import big { Integer }

// A Fraction counts in units of 2^-64, so this many units make 1.
pub const units_in_one: i128 = 1 << 64

// A signed 256-bit count of units. `low` holds the binary places, and `high` and `middle` hold the
// whole part, rounded down. The fields are in the order in which `<` compares them.
pub type Fraction { high: i128, middle: u64, low: u64 }

pub Fraction is Equal
pub Fraction is Ordered

// The number times 2^64.
pub spec fn Fraction.units(self) -> Int { (@high * units_in_one + @middle) * units_in_one + @low }

// The first count of units that's too high for a Fraction.
spec fn units_limit() -> Int { 1 << 255 }

pub fn Fraction.of(whole: i128) -> Fraction {
  claim result.units() == whole * units_in_one
  claim never panics

  Fraction { high: whole >> 64, middle: u64.wrap(whole), low: 0 }
}

// Splits the units into words, from the highest to the lowest.
internal fn Fraction.words(self) -> (i128, u64, u64) { (@high, @middle, @low) }

internal fn Fraction.of_words(high: i128, middle: u64, low: u64) -> Fraction {
  Fraction { high, middle, low }
}

// Multiplies a number that's given in units by a whole number.
internal fn product(units: i128, factor: i128) -> Fraction {
  claim result.units() == units * factor

  (a_high, a_low) = (units >> 64, u64.wrap(units))
  (b_high, b_low) = (factor >> 64, u64.wrap(factor))

  // The two cross products are added one at a time, since their sum may not fit in an i128.
  first = a_high * b_low + a_low.mul_high(b_low)
  second = b_high * a_low + u64.wrap(first)
  Fraction {
    high: a_high * b_high + (first >> 64) + (second >> 64),
    middle: u64.wrap(second),
    low: a_low *% b_low,
  }
}

pub fn Fraction.plus(self, other: Fraction) -> Fraction {
  claim result.units() == @units() + other.units()

  (carry, middle, low) = add_lower_words(self, other)
  Fraction { high: add_with_carry(@high, other.high, carry), middle, low }
}

pub fn Fraction.minus(self, other: Fraction) -> Fraction {
  claim result.units() == @units() - other.units()

  // Subtracting a word is adding its complement and 1, which a borrow takes back.
  (borrow, middle, low) = subtract_lower_words(self, other)
  Fraction { high: add_with_carry(@high, -1 - other.high, 1 + borrow), middle, low }
}

// A quarter of a Fraction's range, in units. limits.stet shows that a synopsis stays within it.
internal spec fn most_small() -> Int { units_limit() / 4 }

internal spec fn Fraction.is_small(self) -> Bool { -most_small() <= @units() <= most_small() }

// A synopsis uses this and `small_minus`, which can't overflow. They mustn't share a guard with
// `plus` and `minus`, which can (see IMPORTERS.md).
internal fn Fraction.small_plus(self, other: Fraction) -> Fraction {
  proved require @is_small() and other.is_small()
  claim result.units() == @units() + other.units()

  (carry, middle, low) = add_lower_words(self, other)
  Fraction { high: @high + other.high + carry, middle, low }
}

internal fn Fraction.small_minus(self, other: Fraction) -> Fraction {
  proved require @is_small() and other.is_small()
  claim result.units() == @units() - other.units()

  (borrow, middle, low) = subtract_lower_words(self, other)
  Fraction { high: @high - other.high + borrow, middle, low }
}

// Returns a carry of 0 or 1, and the sum's middle and low words.
fn add_lower_words(a: Fraction, b: Fraction) -> (i128, u64, u64) {
  low = i128(a.low) + b.low
  middle = i128(a.middle) + b.middle + (low >> 64)
  (middle >> 64, u64.wrap(middle), u64.wrap(low))
}

// Returns a borrow of 0 or -1, and the difference's middle and low words.
fn subtract_lower_words(a: Fraction, b: Fraction) -> (i128, u64, u64) {
  low = i128(a.low) - b.low
  middle = i128(a.middle) - b.middle + (low >> 64)
  (middle >> 64, u64.wrap(middle), u64.wrap(low))
}

// Adds two words and a carry of 0 or 1. The order is chosen so that no step overflows unless the
// whole sum does.
fn add_with_carry(a: i128, b: i128, carry: i128) -> i128 {
  if a < 0 { a + carry + b } else { a + b + carry }
}

// Returns the nearest whole number. A half goes to the even one, so that ties don't add a bias.
pub fn Fraction.round(self) -> Fraction {
  spec moved = result.units() - @units()
  claim result.units() % units_in_one == 0 and -units_in_one <= 2 * moved <= units_in_one
  claim if 2 * moved == units_in_one or 2 * moved == -units_in_one {
    result.units() % (2 * units_in_one) == 0
  }

  half: u64 = 1 << 63
  floor = Fraction { ..self, low: 0 }
  goes_up = @low > half or (@low == half and @middle % 2 == 1)
  if goes_up { floor.plus(Fraction.of(1)) } else { floor }
}

// Returns none unless the number is whole and fits in an Int. Call `round` first if it may not be
// whole.
pub fn Fraction.to_int(self) -> Int? {
  claim every n: Int { (result == n) == (@units() == n * units_in_one) }
  claim never panics

  if @low != 0 or not (-1 <= @high <= 0) { return none }
  Int.of(@high * units_in_one + @middle)
}

// Returns the nearest float.
pub fn Fraction.to_float(self) -> F64 {
  units = @big_units().to_float() else panic("a 256-bit number is within a float's range")
  units / F64(units_in_one)
}

// Returns the float that's nearest to the quotient. Dividing `to_float()` would round twice.
internal fn Fraction.divide_to_float(self, count: Int) -> F64 {
  require count > 0

  @big_units().divide_to_float(Integer.from_i128(units_in_one * count))
    else panic("a 256-bit number's share is within a float's range")
}

// Writes every decimal place, as in -2.375. There are at most 64 of them.
pub Fraction is Shown {
  fn text(self) -> Text {
    claim never panics except ["deep recursion"]

    sign = if @high < 0 { "-" } else { "" }
    magnitude = @big_units().abs()
    var text = "{sign}{magnitude.shr(64)}", places = if @high < 0 { 0 -% @low } else { @low }
    if places != 0 { text.push('.') }
    for _ in 0..64 {
      if places == 0 { break }
      text.add("{places.mul_high(10)}")
      places *%= 10
    }

    text
  }
}

fn Fraction.big_units(self) -> Integer {
  claim result.value() == @units()

  whole = Integer.from_i128(@high).shl(64).add(Integer.from_i128(@middle))
  whole.shl(64).add(Integer.from_i128(@low))
}

pub proof fn compares_by_value(a: Fraction, b: Fraction) {
  claim (a < b) == (a.units() < b.units())
  claim (a == b) == (a.units() == b.units())
}

// Whether a Fraction can hold this many units.
spec fn fits(units: Int) -> Bool { -units_limit() <= units < units_limit() }

// The methods' own claims are about calls that return. These say that every call does, unless no
// Fraction could hold its answer.
pub proof fn answers_whenever_it_fits(a: Fraction, b: Fraction) {
  claim if fits(a.units() + b.units()) { a.plus(b) returns _ }
  claim if fits(a.units() - b.units()) { a.minus(b) returns _ }
  claim if fits(a.units() + units_in_one / 2) { a.round() returns _ }
}
