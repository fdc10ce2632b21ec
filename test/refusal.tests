// Checks which bytes are refused, and why.

import wavelet { Synopsis }
import ./helpers { high, low, sample, sealed, written }

test "a save that's cut short is refused" {
  size = each(0..sample().size)
  expect Synopsis.restore(sample()[..size]) fails reason
    and reason == if size < 4 { :not_a_synopsis } else { :damaged }
}

test "a save with any one byte changed is refused" {
  at = each(0..sample().size)
  for change in 1..=255 {
    var bytes = sample()
    bytes[at] ^= u8(change)
    match at {
      0..=3 => expect Synopsis.restore(bytes) fails :not_a_synopsis
      4 => expect Synopsis.restore(bytes) fails :unknown_version(_)
      else => expect Synopsis.restore(bytes) fails :damaged
    }
  }
}

test "a save with bytes after its end is damaged" {
  after: List<u8> = each([0], sample())
  expect Synopsis.restore(sample() + after) fails :damaged
}

test "other text isn't a saved synopsis" {
  expect Synopsis.restore("time,value") fails :not_a_synopsis
}

test "a length that the bytes don't have is damage" {
  var bytes = sample()
  bytes[5..13].fill(each(0x7f, 0xff))
  expect Synopsis.restore(bytes) fails :damaged
}

test "the sample is refused with another budget, or the next version" {
  rest: List<i128> = [5, 0, 2, 0, 25, 20, 2, 7, 3, -3]
  expect written([2] + rest) == sample()
  expect Synopsis.restore(written([1] + rest)) fails :damaged
  expect Synopsis.restore(written([3] + rest)) fails :damaged
  expect Synopsis.restore(written([2] + rest, version: 2)) fails :unknown_version(2)
}

fn is_accepted(numbers: [i128]) -> Bool {
  _ = Synopsis.restore(written(numbers)) catch :damaged { return false }
  true
}

const word: i128 = 1 << 64

// The numbers are the budget, the size, the error's three words, the sums, and then the details.
test is_accepted {
  // The budget and the size are Ints, and aren't negative.
  [0, 0, 0, 0, 0]                   => true
  [-1, 0, 0, 0, 0]                  => false
  [word / 2, 0, 0, 0, 0]            => false
  [0, -1, 0, 0, 0]                  => false
  [0, word / 2, 0, 0, 0, 0]         => false

  // No number is missing or left over.
  []                                => false
  [0, 0, 0, 0]                      => false
  [1, 3, 0, 0, 0, 4, 4]             => true
  [1, 3, 0, 0, 0, 4]                => false
  [1, 3, 0, 0, 0, 4, 4, 1]          => false
  [high, high, 0, 0, 0]             => false

  // The error isn't negative, and needs a full budget.
  [0, 2, 0, 0, word / 2, 1]         => true
  [0, 2, -1, word - 1, word / 2, 1] => false
  [0, 2, 0, -1, 0, 1]               => false
  [0, 2, 0, word, 0, 1]             => false
  [0, 2, 0, 0, -1, 1]               => false
  [0, 2, 0, 0, word, 1]             => false
  [1, 2, 0, 0, 1, 1]                => false

  // Details fit in the budget, come in order, and aren't repeated or 0.
  [2, 4, 0, 0, 0, 0, 1, 2, 3, 2]    => true
  [1, 4, 0, 0, 0, 0, 1, 2, 3, 2]    => false
  [2, 4, 0, 0, 0, 0, 3, 2, 1, 2]    => false
  [2, 4, 0, 0, 0, 0, 1, 2, 1, 2]    => false
  [2, 4, 0, 0, 0, 0, 1, 2, 1, 4]    => false
  [2, 4, 0, 0, 0, 0, 1, 2, 3, 0]    => false
}

test "a detail has a place only strictly inside a block" {
  // Eleven values are in blocks of 8, 2 and 1.
  middle: i128 = each(-word, low, -1, 0, 1, 2, 4, 7, 8, 9, 10, 11, 12, 1 << 62, high, word + 1)
  expect is_accepted([1, 11, 0, 0, 0, 0, 0, 0, middle, 8]) == (0 < middle < 8 or middle == 9)
}

// In these two, a second block leaves room in the limit on the total weight.
test "a sum is accepted just as far as its values could reach" {
  (width, beyond) = (i128(1) << each(0..=61), each(0, 1))
  sum = each(width * high + beyond, width * low - beyond)
  expect is_accepted([0, (1 << 62) + width, 0, 0, 0, 0, sum]) == (beyond == 0)
}

test "a difference is accepted just as far as its values could reach" {
  (half, beyond) = (i128(1) << each(0..=61), each(0, 1))
  difference = each(1, -1) * (half * high - half * low + beyond)
  numbers: List<i128> = [1, (1 << 62) + 1, 0, 0, 0, -half, 0, half, difference]
  expect is_accepted(numbers) == (beyond == 0)
}

test "contents that weigh more than any values could are damaged" {
  // Two values have squares that add up to at most 2^127.
  expect is_accepted([0, 2, 1 << 63, 0, 0, 0]) and not is_accepted([0, 2, 1 << 63, 0, 1, 0])
  expect not is_accepted([0, 2, (1 << 125) - 1, 0, 0, 0])
  expect not is_accepted([1, 2, 0, 0, 0, -word, 1, 2])
  expect not is_accepted([0, 0, 0, 0, 1])
}

test "a number that's unfinished or too long is damage" {
  last: List<u8> = each([0x80], List.filled(18, u8(0x80)) + [0])
  expect Synopsis.restore(sealed([0, 0, 0, 0] + last)) fails :damaged
}
