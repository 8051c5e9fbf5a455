// Puts the size and the checksum of some bytes in front of them, so that damage to them is noticed.

import crc

// The contents' size takes 8 bytes and their CRC-32 takes 4, each with its lowest byte first.
const header_size = 12

pub type Damage = wrong_size | wrong_checksum

pub fn wrap(contents: [u8]) -> List<u8> {
  claim is_intact(result) and result[header_size..] == contents

  var wrapped = List<u8>()
  wrapped.put_le64(u64(contents.size))
  wrapped.put_le32(crc.crc32(0, contents))
  wrapped.extend(contents)
  wrapped
}

pub fn unwrap(wrapped: [u8]) -> [u8] fails Damage {
  claim succeeds == is_intact(wrapped)
  claim if succeeds { result == wrapped[header_size..] }

  if wrapped.size < header_size { fail :wrong_size }
  contents = wrapped[header_size..]
  if wrapped.le64(0) != u64(contents.size) { fail :wrong_size }
  if wrapped.le32(8) != crc.crc32(0, contents) { fail :wrong_checksum }
  contents
}

pub spec fn is_intact(wrapped: [u8]) -> Bool {
  wrapped.size >= 12
    and little_endian(wrapped[..8]) == wrapped.size - 12
    and little_endian(wrapped[8..12]) == crc.crc32_of(0, wrapped[12..])
}

// The other bytes are these ones cut short, with more at the end, or with one of them changed.
pub spec fn is_spoiled(bytes: [u8], other: [u8]) -> Bool {
  if other.size != bytes.size {
    return other.is_prefix_of(bytes) or bytes.is_prefix_of(other)
  }

  any at in 0..bytes.size {
    other[at] != bytes[at] and other == bytes.with_item_at(at, other[at])
  }
}

pub proof fn spoiling_shows(bytes: [u8], other: [u8]) {
  require is_intact(bytes), is_spoiled(bytes, other)
  claim not is_intact(other)

  if other.size == bytes.size {
    prove every at in 0..bytes.size {
      if other[at] != bytes[at] and other == bytes.with_item_at(at, other[at]) {
        not is_intact(other)
      }
    } by {
      change_shows(bytes, at, other[at])
    }
  }
}

proof fn change_shows(bytes: [u8], at: Int, byte: u8) {
  require is_intact(bytes), 0 <= at < bytes.size
  claim if byte != bytes[at] { not is_intact(bytes.with_item_at(at, byte)) }

  if at >= 12 { crc.crc32_shows_change(0, bytes[12..], at - 12, byte) }
}
