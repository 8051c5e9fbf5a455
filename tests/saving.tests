// Checks from outside the package that a fit can be kept as bytes, and that bad bytes do no harm.

import codec
import crc
import unmix { Fit, Options, ReadError }
import ../src/envelope
import ./workshop { first_recording, heard, machines, separated, signals_of }

test "a saved fit is small, however long the recording was" {
  set_time_limit(120s)
  size = separated(first_recording()).fit().to_bytes().size
  expect size < 10_000 and separated(heard(machines(0, 80_000))).fit().to_bytes().size == size
}

// It was learned from 1, 3, 1, 3 and 7, 7, 7, 7. Users keep such bytes, so these must never change.
const first_format: List<Text> = [
  "b900000000000000ab7b86aa84bb36b17b2feadff60182019d28b9a106f83d2c656673257fc090b7e6e20000",
  "00000000e03fe2000000000000d03f00828ab7e9b9e20000000000000000f100828ab7e9b9e2000000000000",
  "0000f10002e0a108d51707182741ba42614ccdad7adeccf602f101000000000000f03ff102000000000000f0",
  "3f0000000000000000e2702d0dc7efd1f73f01e2000000000000f03ff102000000000000f03f000000000000",
  "f03f01f10200000000000000400000000000001c40",
]

test "a fit that an earlier run saved can still be used" {
  saved = codec.from_hex(first_format.join("")) else panic("it's hexadecimal")
  fit = Fit.from_bytes(saved)
  expect fit.means == [2.0, 7.0] and fit.sources.map(source => source.weights) == [[1.0, 0.0]]
  expect fit.channels_read() == [0]
  expect fit.sources[0].is_reliable and fit.sources[0].matches == [1.0, 1.0]
  expect signals_of(fit.apply([[2.0, 5.0, -1.0], [7.0, 9.0, 7.0]])) == [[0.0, 3.0, -3.0]]
}

test "bytes that are cut short, or have any byte added or changed, are refused" {
  set_time_limit(120s)
  saved = separated(first_recording()).fit().to_bytes()
  for at in 0..=saved.size {
    var longer = copy saved
    longer.insert(at, 0)
    expect Fit.from_bytes(longer) fails :wrong_size
    if at == saved.size { break }

    expect Fit.from_bytes(saved[..at]) fails :wrong_size
    var changed = copy saved
    for flipped in 1..256 {
      changed[at] = saved[at] ^ u8(flipped)
      if at < 8 {
        expect Fit.from_bytes(changed) fails :wrong_size
      } else {
        expect Fit.from_bytes(changed) fails :damaged
      }
    }
  }
}

test "other bytes aren't a fit, even with a right checksum" (other: List<u8>) {
  expect Fit.from_bytes(envelope.wrap(other)) fails :not_a_fit
  expect Fit.from_bytes(other) fails reason_to_refuse(other)
}

fn reason_to_refuse(other: [u8]) -> ReadError {
  if other.size < 12 or other.le64(0) != u64(other.size - 12) { return :wrong_size }
  if other.le32(8) != crc.crc32(0, other[12..]) { :damaged } else { :not_a_fit }
}

// Twelve zeros are the right size and checksum for no contents at all.
expect Fit.from_bytes(List.filled(12, u8(0))) fails :not_a_fit

// It has every part that a fit can have.
fn small_fit() -> Fit {
  separated(heard(machines(0, 200)), Options { restarts: 2, max_sources: 2 }).fit()
}

// Reads a fit whose checksum is forged, and uses it if it's accepted.
fn check_forgery(contents: [u8]) {
  fit = Fit.from_bytes(envelope.wrap(contents)) catch :not_a_fit { return }
  for source in fit.sources {
    expect [source.strength(), source.stability(), source.non_gaussianity()].all(x => x.is_finite())
  }

  for sample in [0.5, -1e300] {
    later = fit.apply(fit.means.map(_ => [sample])) catch :too_far(_) { continue }
    rows = signals_of(later) + later.without([]) + later.without([0]) + [later.discarded]
    expect rows.all(row => row.all(value => value.is_finite()))
  }
}

test "a fit with a forged byte is refused, or gives finite answers" {
  saved = small_fit().to_bytes()
  contents = envelope.unwrap(saved)
  for at, byte in contents {
    var forged = copy contents
    for other in [0, 1, 4, 0x7f, 0xff, byte +% 1, byte -% 1] {
      forged[at] = other
      check_forgery(forged)
    }
  }
}

test "a fit with a forged number is refused, or gives finite answers" {
  saved = small_fit().to_bytes()
  contents = envelope.unwrap(saved)
  number = each(F64.nan(), F64.infinity(), F64.max_value(), -1e307, 5e-324, 0.0)
  for at in 0..=contents.size - 8 {
    check_forgery(concat([contents[..at], number.bits().le_bytes(), contents[at + 8..]]))
  }
}

test "a refusal says what's wrong with the bytes" {
  expect "{ReadError.wrong_size}"
    == "the bytes are cut short, have something added or don't start as a saved fit does"
  expect "{ReadError.damaged}" == "the saved fit is damaged, since its checksum doesn't match"
  expect "{ReadError.not_a_fit}" == "the bytes don't hold a fit that this version can use"
}
