// Exact numbers for a synopsis's answers and weights.
//
// The transform only ever divides by a power of two, so a fixed-point number holds its results
// without rounding. A float couldn't: it loses the last digits of an Int above 2^53, and would rank
// two close weights as equal.

// A Fraction counts in units of 2^-64, so this many units make 1.
pub const units_in_one: i128 = 1 << 64

// A signed 256-bit count of units. `low` holds the binary places, and `high` and `middle` hold the
// whole part, rounded down. The fields are in the order in which `<` compares them.
pub type Fraction { high: i128, middle: u64, low: u64 }

pub Fraction is Equal
pub Fraction is Ordered

// The number times 2^64.
pub spec fn Fraction.units(self) -> Int { (@high * units_in_one + @middle) * units_in_one + @low }

pub fn Fraction.of(whole: i128) -> Fraction {
  claim result.units() == whole * units_in_one

  Fraction { high: whole >> 64, middle: u64.wrap(whole), low: 0 }
}

// Multiplies a number that's given in units by a whole number.
internal fn product(units: i128, factor: i128) -> Fraction {
  claim result.units() == units * factor

  (a_high, a_low) = (units >> 64, u64.wrap(units))
  (b_high, b_low) = (factor >> 64, u64.wrap(factor))

  // The two cross products are added one at a time, since their sum may not fit in an i128.
  first = a_high * b_low + a_low.mul_high(b_low)
  second = b_high * a_low + u64.wrap(first)
  Fraction {
    high: a_high * b_high + (first >> 64) + (second >> 64),
    middle: u64.wrap(second),
    low: a_low *% b_low,
  }
}

pub fn Fraction.plus(self, other: Fraction) -> Fraction {
  claim result.units() == @units() + other.units()

  low = i128(@low) + other.low
  middle = i128(@middle) + other.middle + (low >> 64)
  Fraction {
    high: @high + other.high + (middle >> 64),
    middle: u64.wrap(middle),
    low: u64.wrap(low),
  }
}

pub fn Fraction.minus(self, other: Fraction) -> Fraction {
  claim result.units() == @units() - other.units()

  low = i128(@low) - other.low
  middle = i128(@middle) - other.middle + (low >> 64)
  Fraction {
    high: @high - other.high + (middle >> 64),
    middle: u64.wrap(middle),
    low: u64.wrap(low),
  }
}

pub proof fn compares_by_value(a: Fraction, b: Fraction) {
  claim (a < b) == (a.units() < b.units())
  claim (a == b) == (a.units() == b.units())
}
