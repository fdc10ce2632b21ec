// Writes a list of whole numbers as bytes, in signed LEB128: seven bits to a byte, lowest first,
// with the top bit set if more follow. std's leb128 stops at 64 bits, and a block's sum can
// need 126.

// The bytes that a number can take. 18 groups of seven bits hold -2^125 to 2^125 - 1.
const max_size = 18

internal spec fn fits(number: Int) -> Bool { -(1 << 125) <= number < 1 << 125 }

internal spec fn encoding(number: Int) -> [u8] {
  claim result.size >= 1 and result[result.size - 1] < 128
  claim every i in 0..result.size - 1 { result[i] >= 128 }
  decreases max(number, -number)

  group = number.floor_mod(128)
  if -64 <= number < 64 { return [u8(group)] }
  [u8(group + 128)] + encoding(number.floor_div(128))
}

internal spec fn encodings(numbers: [i128]) -> [u8] { numbers.flat_map(number => encoding(number)) }

internal fn encode(numbers: [i128]) -> List<u8> {
  claim result == encodings(numbers)

  var out = List<u8>()
  for number in numbers { put(edit out, number) }

  out
}

fn put(edit out: List<u8>, number: i128) {
  claim out == old out + encoding(number)

  var rest = number
  while not (-64 <= rest < 64) {
    invariant out + encoding(rest) == old out + encoding(number)
    decreases max(rest, -rest)

    out.push(u8(rest.floor_mod(128) + 128))
    rest = rest.floor_div(128)
  }

  out.push(u8(rest.floor_mod(128)))
}

internal spec fn are_encoded(numbers: [i128], bytes: [u8]) -> Bool {
  numbers.all(number => fits(number)) and bytes == encodings(numbers)
}

// Returns none if the bytes end inside a number, or one is too long.
internal fn decode(bytes: [u8]) -> List<i128>? {
  claim every original: List<i128> {
    if are_encoded(original, bytes) { result == original }
  }

  var numbers = List<i128>(), at = 0
  while at < bytes.size {
    invariant every original: List<i128> {
      if are_encoded(original, bytes) {
        numbers.is_prefix_of(original) and bytes[at..] == encodings(original[numbers.size..])
      }
    }

    decreases bytes.size - at

    prove every original: List<i128> {
      if are_encoded(original, bytes) {
        numbers.size < original.size
          and fits(original[numbers.size])
          and bytes[at..]
            == encoding(original[numbers.size]) + encodings(original[numbers.size + 1..])
      }
    }

    (number, size) = try first_number(bytes[at..])
    numbers.push(number)
    at += size
  }

  numbers
}

// Returns the number that the bytes start with, and how many of them it takes.
fn first_number(bytes: [u8]) -> (i128, Int)? {
  claim if result is some(found) { 1 <= found.1 <= bytes.size }
  claim every number: i128 {
    if fits(number) and bytes.starts_with(encoding(number)) {
      result is some(found) and found.0 == number and found.1 == encoding(number).size
    }
  }

  claim never panics

  prove every number: i128 {
    if fits(number) {
      encoding(number).size <= max_size and value_of(encoding(number)) == number
    }
  } by {
    reads_back(number, max_size)
  }

  last = try bytes.first_items(max_size).find_where(byte => byte < 128)

  var value = i128(bytes[last]) - if bytes[last] < 64 { 0 } else { 128 }
  for at in reverse 0..last {
    invariant value == value_of(bytes[at..last + 1]) and fits_in(value, last + 1 - at)

    value = value * 128 + (bytes[at] - 128)
  }

  (value, last + 1)
}

spec fn value_of(bytes: [u8]) -> Int {
  first = bytes.first() else return 0
  if bytes.size > 1 { return Int(first) - 128 + 128 * value_of(bytes[1..]) }
  if first < 64 { Int(first) } else { Int(first) - 128 }
}

spec fn fits_in(number: Int, size: Int) -> Bool {
  size >= 1 and -(1 << (7 * size - 1)) <= number < 1 << (7 * size - 1)
}

proof fn reads_back(number: Int, size: Int) {
  require fits_in(number, size), size <= max_size
  claim encoding(number).size <= size and value_of(encoding(number)) == number

  if not (-64 <= number < 64) { reads_back(number.floor_div(128), size - 1) }
}
