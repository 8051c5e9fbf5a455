// Checks from outside the package that skipping stretches is like cutting them out.

import random
import unmix { Options, Stretch }
import ../src/helpers { Rows, are_white, bell_shaped, correlation, has_signal, rows_are_near }
import ./separating { separated, signals_of }
import ./workshop { cut, first_recording, machines, with_glitches }

const glitches: List<Stretch> = [(490, 510), (3990, 4010)]

test "two glitches cost all three machines, unless they're skipped" {
  (channels, truth) = (with_glitches(300.0), machines(0, 8000))
  spoiled = signals_of(separated(channels))
  expect not truth.any(machine => has_signal(spoiled, machine, 0.9))

  separation = separated(channels, Options { skipped: glitches })
  expect separation.sources.size == 3
  expect separation.sources.all(source => source.is_reliable and source.signal.size == 8000)
  expect rows_are_near(separation.without([]), channels, 1e-12)

  (found, wanted) = (cut(signals_of(separation), glitches), cut(truth, glitches))
  expect found[0].size == 7960 and are_white(found)
  for at, signal in found { expect correlation(signal, wanted[at]) >= 0.99 }
}

test "neither the glitches' size nor how the stretches are given changes what's learned" {
  shorter = separated(cut(with_glitches(300.0), glitches))
  skipped = each(glitches, [(3990, 4010), (500, 510), (7, 7), (490, 505)])
  separation = separated(with_glitches(each(300.0, 3_000_000.0)), Options { skipped })
  expect separation.fit() == shorter.fit() and separation.discarded == shorter.discarded
  for at, source in separation.sources {
    expect source.non_gaussianity() == shorter.sources[at].non_gaussianity()
  }
}

type Position = Int where 0 <= it <= 16
type Length = Int where 0 <= it <= 6
type Few = Int where 1 <= it <= 3

test "skipping is like cutting" (seed: u32, spans: List<(Position, Length)>, max_sources: Few?) {
  skipped = spans.map(((start, length)) => (Int(start), min(start + length, 16)))
  var rng = random.new(seed)
  var channels = bell_shaped(edit rng, 3, 16) + [List.filled(16, 0.1)]
  for edit samples in channels {
    for (start, end) in skipped { samples[start..end].fill(1e100 * rng.normal()) }
  }

  options = Options { restarts: 3, max_iterations: 10, max_sources }
  rest = cut(channels, skipped)
  if rest[0].is_empty() {
    expect unmix.separate(channels, edit rng, Options { ..options, skipped }) fails :all_skipped
    return
  }

  var other_rng = copy rng
  shorter = unmix.separate(rest, edit other_rng, options)
  separation = unmix.separate(channels, edit rng, Options { ..options, skipped })
  expect separation.fit() == shorter.fit() and separation.discarded == shorter.discarded
  expect rng.next() == other_rng.next()
  expect cut(signals_of(separation), skipped) == signals_of(shorter)

  whole = shorter.fit().apply(channels)
  expect separation.sources == whole.sources and separation.without([]) == whole.without([])
}

test "empty stretches skip nothing" {
  channels: Rows = [[1.0, 3.0, 2.0], [0.0, 1.0, 5.0]]
  expect separated(channels, Options { skipped: [(3, 3), (0, 0)] }) == separated(channels)
}

fn skipping(channels: Rows, skipped: List<Stretch>) -> unmix.Separation {
  separated(channels, Options { skipped })
}

test "a bad stretch is refused, with its place in the list and what's wrong" {
  channels = first_recording()
  expect skipping(channels, [(7990, 8001)]) fails :stretch_outside(0)
  expect skipping(channels, [(20, 10)]) fails :backward_stretch(0)
  expect skipping(channels, [(0, 8000)]) fails :all_skipped
  expect skipping(channels, [(4000, 8000), (0, 4000)]) fails :all_skipped
  expect skipping(channels, [(0, 5), (-1, 5), (9, 8)]) fails :stretch_outside(1)
  expect skipping(channels, [(8001, 8001)]) fails :stretch_outside(0)
  expect skipping(channels, [(Int.min_value(), Int.max_value())]) fails :stretch_outside(0)
  expect skipping(channels, [(0, 5), (Int.max_value(), Int.min_value())]) fails :backward_stretch(1)
}

test "a bad sample is refused even if it's skipped" {
  var channels = first_recording()
  channels[1][500] = F64.nan()
  expect skipping(channels, [(490, 510)]) fails :bad_sample(1, 500)
}

test "a skipped sample whose signal could overflow is refused" {
  expect skipping([[1e-300, 3e-300, 1e-300, 3e-300, 1e300]], [(4, 5)]) fails :too_far(4)
}
