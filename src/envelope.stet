// Puts the size and the checksum of some bytes in front of them, so that damage to them is noticed.

import crc

// The contents' size takes 8 bytes and their CRC-32 takes 4, each with its lowest byte first.
const header_size = 12

pub type Damage = wrong_size | wrong_checksum

pub fn wrap(contents: [u8]) -> List<u8> {
  var wrapped = List<u8>()
  wrapped.put_le64(u64(contents.size))
  wrapped.put_le32(crc.crc32(0, contents))
  wrapped.extend(contents)
  wrapped
}

pub fn unwrap(wrapped: [u8]) -> [u8] fails Damage {
  if wrapped.size < header_size { fail :wrong_size }
  contents = wrapped[header_size..]
  if wrapped.le64(0) != u64(contents.size) { fail :wrong_size }
  if wrapped.le32(8) != crc.crc32(0, contents) { fail :wrong_checksum }
  contents
}
