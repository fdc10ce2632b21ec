// What the programs in these folders share.

import codec
import local/wavelet { Fraction }

pub fn from_hex(hex: Str) -> List<u8> { codec.from_hex(hex) else panic("it's hex") }

// FORMAT.md's example, which is 9, 7, 3, 6, 20 with a budget of 2.
pub fn sample() -> List<u8> {
  from_hex("5753594e01000000000000000b020500020019140207037da03cbc74")
}

pub fn shown(estimate: Fraction?) -> Text {
  if estimate is some(number) { "{number}" } else { "none" }
}
