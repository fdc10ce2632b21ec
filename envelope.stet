// Wraps a save's contents in a mark, a version, a length and a checksum. FORMAT.md has the layout.

import crc

// Why some bytes couldn't be restored.
pub type Refusal = not_a_synopsis | unknown_version(u8) | damaged

pub Refusal is Shown {
  fn text(self) -> Text {
    match self {
      :not_a_synopsis => "these bytes aren't a saved synopsis"
      :unknown_version(found) => "this release doesn't know version {found} of the synopsis format"
      :damaged => "the saved synopsis is damaged"
    }
  }
}

const mark: [u8; 4] = ['W', 'S', 'Y', 'N']
const version: u8 = 1

const version_at = 4
const length_at = 5
const contents_at = 13
const checksum_size = 4

// Whether the bytes have the mark and the version, and the length and the checksum that they state.
internal spec fn is_sealed(bytes: [u8]) -> Bool {
  end = bytes.size - 4
  end >= 13
    and bytes[..4] == mark
    and bytes[4] == version
    and big_endian(bytes[5..13]) == end - 13
    and big_endian(bytes[end..]) == crc.crc32_of(0, bytes[..end])
}

internal fn seal(contents: [u8]) -> List<u8> {
  claim is_sealed(result) and result[13..result.size - 4] == contents

  var out = List<u8>()
  out.extend(mark)
  out.push(version)
  out.put_be64(u64(contents.size))
  out.extend(contents)
  out.put_be32(crc.crc32(0, out))
  out
}

// Returns the contents that were sealed.
internal fn open(bytes: [u8]) -> [u8] fails Refusal {
  claim succeeds == is_sealed(bytes)
  claim if succeeds { result == bytes[13..bytes.size - 4] }

  if not bytes.starts_with(mark) { fail :not_a_synopsis }

  // This comes before any check for damage, since another version may check in another way.
  found = bytes.get(version_at) else fail :damaged
  if found != version { fail :unknown_version(found) }

  // A checksum alone would now and then match a save that's been cut short or added to.
  end = bytes.size - checksum_size
  if end < contents_at or bytes.be64(length_at) != u64(end - contents_at) { fail :damaged }
  if bytes.be32(end) != crc.crc32(0, bytes[..end]) { fail :damaged }
  bytes[contents_at..end]
}

internal proof fn change_shows(sealed: [u8], at: Int, byte: u8) {
  require is_sealed(sealed), 0 <= at < sealed.size, byte != sealed[at]

  spec changed = sealed.with_item_at(at, byte)
  claim not is_sealed(changed)

  end = sealed.size - 4
  if at < end { crc.crc32_shows_change(0, sealed[..end], at, byte) }
}
