import codec

test "the layout is the mark, the version, the length, the contents and the checksum" {
  // The checksum is from zlib.
  expect codec.hex(seal("hi")) == "5753594e" + "01" + "0000000000000002" + "6869" + "952c6c03"
}

test "what was sealed opens" (contents: List<u8>) { expect open(seal(contents)) == contents }

test "bytes without the mark aren't a synopsis" {
  expect open(each("", "WSY", "time,value")) fails :not_a_synopsis
}

test "another version is refused as that, whatever follows it" (other: u8, rest: List<u8>) {
  if other == version { return }
  expect open(concat([mark, [other], rest])) fails :unknown_version(found) and found == other
}

test "bytes that are cut short or added to are damaged, even if they end in their checksum" {
  sealed = seal("some contents")
  var bytes = sealed[..sealed.size - checksum_size] + [0]
  bytes.truncate(each(length_at, contents_at, bytes.size - 2, bytes.size))
  bytes.put_be32(crc.crc32(0, bytes))
  expect open(bytes) fails :damaged
}

test "each refusal says why" {
  expect "{Refusal.not_a_synopsis}" == "these bytes aren't a saved synopsis"
  expect "{Refusal.unknown_version(2)}"
    == "this release doesn't know version 2 of the synopsis format"
  expect "{Refusal.damaged}" == "the saved synopsis is damaged"
}
