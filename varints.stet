// Writes a list of whole numbers as bytes, in signed LEB128: seven bits to a byte, lowest first,
// with the top bit set if more follow. std's leb128 stops at 64 bits, and a block's sum can
// need 126.

// The bytes that a number can take. 18 groups of seven bits hold -2^125 to 2^125 - 1.
const max_size = 18

internal fn encode(numbers: [i128]) -> List<u8> {
  var out = List<u8>()
  for number in numbers { put(edit out, number) }
  out
}

fn put(edit out: List<u8>, number: i128) {
  var rest = number
  while not (-64 <= rest < 64) {
    decreases max(rest, -rest)

    out.push(u8(rest.floor_mod(128) + 128))
    rest = rest.floor_div(128)
  }

  out.push(u8(rest.floor_mod(128)))
}

// Returns none if the bytes end inside a number, or one is too long.
internal fn decode(bytes: [u8]) -> List<i128>? {
  var numbers = List<i128>(), at = 0
  while at < bytes.size {
    (number, size) = try first_number(bytes[at..])
    numbers.push(number)
    at += size
  }

  numbers
}

// Returns the number that the bytes start with, and how many of them it takes.
fn first_number(bytes: [u8]) -> (i128, Int)? {
  last = try bytes.first_items(max_size).find_where(byte => byte < 128)
  var number = i128(bytes[last]) - if bytes[last] < 64 { 0 } else { 128 }
  for at in reverse 0..last { number = number * 128 + (bytes[at] - 128) }
  (number, last + 1)
}
