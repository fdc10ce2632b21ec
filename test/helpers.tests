// What the tests share.

import codec
import crc
import wavelet { Budget, Detail, Fraction, Span, Synopsis }

pub const high = Int.max_value()
pub const low = Int.min_value()

pub type SmallBudget = Int where 0 <= it <= 12

pub fn from_hex(hex: Str) -> List<u8> { codec.from_hex(hex) else panic("it's hex") }

// The example in FORMAT.md, which is 9, 7, 3, 6, 20 with a budget of 2. It's one of the version 1
// saves in format.tests, so never change it.
pub const sample_hex = "5753594e01000000000000000b020500020019140207037da03cbc74"

pub fn sample() -> List<u8> { from_hex(sample_hex) }

pub fn synopsis_of(values: [Int], budget: Budget = 0) -> Synopsis {
  var synopsis = Synopsis.new(budget)
  synopsis.add_all(values)
  synopsis
}

pub fn restored(synopsis: Synopsis) -> Synopsis { Synopsis.restore(synopsis.save()) }

pub fn estimates(synopsis: Synopsis) -> List<Fraction> {
  List.filled_by(synopsis.size, index => synopsis.value_at(index) else panic("it's in range"))
}

// Where the kept details are, from the heaviest to the lightest.
pub fn middles(synopsis: Synopsis) -> List<Int> { synopsis.details().map(detail => detail.middle) }

pub data Answers {
  budget: Int,
  size: Int,
  total: i128,
  error: Fraction,
  details: List<Detail>,
  spans: List<Span>,
}

// All that a synopsis says. The spans give each estimate, if there are up to 100 values.
pub fn answers(synopsis: Synopsis) -> Answers {
  Answers {
    budget: synopsis.budget(),
    size: synopsis.size,
    total: synopsis.total(),
    error: synopsis.squared_error(),
    details: synopsis.details(),
    spans: synopsis.overview(100),
  }
}

// Writes any numbers as FORMAT.md says, as another program would. It uses none of the package's
// code.
pub fn written(numbers: [i128], version: u8 = 1) -> List<u8> {
  var contents = List<u8>()
  for number in numbers {
    var rest = number
    while rest >> 6 != 0 and rest >> 6 != -1 {
      contents.push(u8.wrap(rest) | 0x80)
      rest >>= 7
    }

    contents.push(u8.wrap(rest) & 0x7f)
  }

  sealed(contents, version)
}

pub fn sealed(contents: [u8], version: u8 = 1) -> List<u8> {
  bytes = concat(["WSYN", [version], u64(contents.size).be_bytes(), contents])
  concat([bytes, crc.crc32(0, bytes).be_bytes()])
}
