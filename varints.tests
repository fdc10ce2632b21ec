import leb128

const limit: i128 = 1 << 125

type Number = i128 where -limit <= it < limit

test "numbers take as few bytes as they can" {
  expect encode([0, 1, -1, 63, -64]) == [0x00, 0x01, 0x7f, 0x3f, 0x40]
  expect encode([64, -65]) == [0xc0, 0x00, 0xbf, 0x7f]
  expect encode([-123456]) == [0xc0, 0xbb, 0x78]
}

test "an Int is written as std's signed LEB128 writes it" (number: Int) {
  var expected = List<u8>()
  leb128.put_signed(edit expected, number)
  expect encode([number]) == expected
}

test "numbers read back" (numbers: List<Number>) {
  wide = numbers.map(number => i128(number))
  expect decode(encode(wide)) == wide
}

test "numbers read back on both sides of every power of two" {
  power = i128(1) << each(0..125)
  numbers: List<i128> = [power - 1, power, -power, -power - 1, limit - 1, -limit]
  expect decode(encode(numbers)) == numbers
}

test "a number that's unfinished or too long is refused" {
  expect decode([0x01, 0x80]) is none
  expect decode(encode([each(limit, -limit - 1, i128.max_value())])) is none
  expect decode(List.filled(1000, u8(0xff)) + [0]) is none
}

test "a number that's padded has only one meaning, and is accepted" {
  expect decode([0x81, 0x80, 0x00, 0xff, 0x7f]) == [1, -1]
}
