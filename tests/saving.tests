// Checks from outside the package that a fit can be kept as bytes, and that bad bytes do no harm.

import codec
import crc
import unmix { Fit, Options, ReadError }
import ../src/envelope
import ./separating { separated, signals_of }
import ./workshop { first_recording, heard, machines, with_spare_sensor }

test "a saved fit is small, however long the recording was" {
  set_time_limit(120s)
  size = separated(first_recording()).fit().to_bytes().size
  expect size < 10_000 and separated(heard(machines(0, 80_000))).fit().to_bytes().size == size
}

fn bytes_of(lines: [Text]) -> List<u8> {
  codec.from_hex(lines.join("")) else panic("it's hexadecimal")
}

// It was learned from 1, 3, 1, 3 and 7, 7, 7, 7. Users keep such bytes, so these must never change.
const first_format: List<Text> = [
  "b900000000000000ab7b86aa84bb36b17b2feadff60182019d28b9a106f83d2c656673257fc090b7e6e20000",
  "00000000e03fe2000000000000d03f00828ab7e9b9e20000000000000000f100828ab7e9b9e2000000000000",
  "0000f10002e0a108d51707182741ba42614ccdad7adeccf602f101000000000000f03ff102000000000000f0",
  "3f0000000000000000e2702d0dc7efd1f73f01e2000000000000f03ff102000000000000f03f000000000000",
  "f03f01f10200000000000000400000000000001c40",
]

test "a fit that an earlier run saved can still be used" {
  saved = bytes_of(first_format)
  fit = Fit.from_bytes(saved)
  expect fit.means == [2.0, 7.0] and fit.sources.map(source => source.weights) == [[1.0, 0.0]]
  expect fit.channels_read() == [0]
  expect fit.sources[0].is_reliable and fit.sources[0].matches == [1.0, 1.0]
  expect signals_of(fit.apply([[2.0, 5.0, -1.0], [7.0, 9.0, 7.0]])) == [[0.0, 3.0, -3.0]]
}

// It was learned from with_spare_sensor(), with a max_sources of 2. These must never change either.
const two_of_three_sources: List<Text> = [
  "88020000000000008c06115184bb36b17b2feadff60382019d28b9a306f83d2c656673257fc090b7e6e2aaac",
  "c3ad04faa63fe21ddfeed79bc7d93f00828ab7e9b9e2448b6ce7fba9313cf100828ab7e9b9e27b14ae47e17a",
  "343cf10001e20070baa5fe87be3fe2bb6f4d3b0176d03f02828ab7e9b9e2560e2db29def4fbcf1018716d9ce",
  "f75333bc828ab7e9b9e2508d976e128360bcf1018b62a19e68ad773f01e2ae225bae4f0a9f3fe2bd75559fab",
  "67cb3f03828ab7e9b9e2bc749318045652bcf102a8c64b37894158bcf853e3a59bc480bc828ab7e9b9e24a0c",
  "022b871639bcf1027588fd68a169b23f44a94146bd77c4bf0162f1036ca797dc01e7ed3f4646d2af548ab33f",
  "c32e6613ae42d6bff103029c9c33534bd33f1f3ea2bdcc0fe6bfdc0b7b7d8d13e53fa208d51707182741ba42",
  "614ccdad7adeccf60af10247e1dfd412e8e63f9cf1ac7c4558e63ff104cdb151a0ceabe63f11e1abdc5414d2",
  "3f338d6ad485cccabf257928579d9cd63fe235c987a059e5444001e26087d7695ab8eb3ff10affffffffffff",
  "ef3fffffffffffffef3fffffffffffffef3fffffffffffffef3f000000000000f03f000000000000f03f0000",
  "00000000f03f000000000000f03ffeffffffffffef3f000000000000f03f000af1029ef1ac7c4558e63f46e1",
  "dfd412e8e6bff10478e24bf51884d63fdfce4793ad2fe33fb079431d4253d23ff460899a8bbfdabfe228385c",
  "0091223e4001e2c43df30aa186eb3ff10a000000000000f03f000000000000f03f000000000000f03f000000",
  "000000f03f000000000000f03f000000000000f03f000000000000f03f000000000000f03f000000000000f0",
  "3f000000000000f03f00f104aaacc3ad04fab63fb41af163a633c3bfff6fbaa5fe87ce3fae225bae4f0aaf3f",
]

test "an earlier fit that dropped a source gives the same bytes and signals, to the last digit" {
  saved = bytes_of(two_of_three_sources)
  fit = Fit.from_bytes(saved)
  expect fit.sources.size == 2 and fit.channels_read() == [0, 2, 3]
  expect saved.size == 660 and fit.to_bytes() == saved

  first_moments = with_spare_sensor().map(samples => copy samples[..5])
  expect signals_of(fit.apply(first_moments)) == [
    [
      -0.012807328536420415, 0.4187015716794955, 0.809074470801098, 1.1210969803767612,
      1.3250240786902954,
    ],
    [
      -1.7259175314071462, -1.6330391259258428, -1.5400938521263077, -1.4470212164383454,
      -1.3537728670648679,
    ],
  ]
}

test "bytes that are cut short, or have any byte added or changed, are refused" {
  set_time_limit(120s)
  saved = separated(first_recording()).fit().to_bytes()
  for at in 0..=saved.size {
    var longer = copy saved
    longer.insert(at, 0)
    expect Fit.from_bytes(longer) fails :wrong_size
    if at == saved.size { break }

    expect Fit.from_bytes(saved[..at]) fails :wrong_size
    var changed = copy saved
    for flipped in 1..256 {
      changed[at] = saved[at] ^ u8(flipped)
      if at < 8 {
        expect Fit.from_bytes(changed) fails :wrong_size
      } else {
        expect Fit.from_bytes(changed) fails :damaged
      }
    }
  }
}

test "other bytes aren't a fit, even with a right checksum" (other: List<u8>) {
  expect Fit.from_bytes(envelope.wrap(other)) fails :not_a_fit
  expect Fit.from_bytes(other) fails reason_to_refuse(other)
}

fn reason_to_refuse(other: [u8]) -> ReadError {
  if other.size < 12 or other.le64(0) != u64(other.size - 12) { return :wrong_size }
  if other.le32(8) != crc.crc32(0, other[12..]) { :damaged } else { :not_a_fit }
}

// Twelve zeros are the right size and checksum for no contents at all.
expect Fit.from_bytes(List.filled(12, u8(0))) fails :not_a_fit

// It has every part that a fit can have.
fn small_fit() -> Fit {
  separated(heard(machines(0, 200)), Options { restarts: 2, max_sources: 2 }).fit()
}

// Reads a fit whose checksum is forged, and uses it if it's accepted.
fn check_forgery(contents: [u8]) {
  fit = Fit.from_bytes(envelope.wrap(contents)) catch :not_a_fit { return }
  for source in fit.sources {
    expect [source.strength(), source.stability(), source.non_gaussianity()].all(x => x.is_finite())
  }

  for sample in [0.5, -1e300] {
    later = fit.apply(fit.means.map(_ => [sample])) catch :too_far(_) { continue }
    rows = signals_of(later) + later.without([]) + later.without([0]) + [later.discarded]
    expect rows.all(row => row.all(value => value.is_finite()))
  }
}

test "a fit with a forged byte is refused, or gives finite answers" {
  saved = small_fit().to_bytes()
  contents = envelope.unwrap(saved)
  for at, byte in contents {
    var forged = copy contents
    for other in [0, 1, 4, 0x7f, 0xff, byte +% 1, byte -% 1] {
      forged[at] = other
      check_forgery(forged)
    }
  }
}

test "a fit with a forged number is refused, or gives finite answers" {
  saved = small_fit().to_bytes()
  contents = envelope.unwrap(saved)
  number = each(F64.nan(), F64.infinity(), F64.max_value(), -1e307, 5e-324, 0.0)
  for at in 0..=contents.size - 8 {
    check_forgery(concat([contents[..at], number.bits().le_bytes(), contents[at + 8..]]))
  }
}

test "a refusal says what's wrong with the bytes" {
  expect "{ReadError.wrong_size}"
    == "the bytes are cut short, have something added or don't start as a saved fit does"
  expect "{ReadError.damaged}" == "the saved fit is damaged, since its checksum doesn't match"
  expect "{ReadError.not_a_fit}" == "the bytes don't hold a fit that this version can use"
}
