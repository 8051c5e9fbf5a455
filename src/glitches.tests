import random
import ./helpers { Rows }

// A channel of zeros, apart from these samples.
fn spikes(size: Size, samples: [(Int, F64)]) -> List<F64> {
  var channel = List.filled(size, 0.0)
  for (at, sample) in samples { channel[at] = sample }
  channel
}

test "a lone sample among 11 is the square root of 10 deviations out, whatever its size" {
  channel = spikes(11, [(4, each(1.0, -1.0) * each(5e-324, 1e-200, 11.0, 1e300))])
  expect find([channel], 3.162277659) == [4]
  expect find([channel], 3.162277661) == []
}

test "an offset costs no accuracy, even if only the last digit varies" {
  offset = each(0.1, -7.3, 1e15, 1e299)
  var channel = List.filled(10_001, offset)
  channel[9] = offset.nextafter(0.0)
  expect find([channel], 99.99999995) == [9]
  expect find([channel], 100.00000005) == []
}

test "a flat channel has no glitches" {
  channel = List.filled(each(0, 1, 11, 1000), each(0.0, 0.1, -1e300, 5e-324))
  expect find([channel], 3.0) == []
}

test "a flat channel doesn't keep a later one from being judged" {
  expect find([spikes(20, []), spikes(20, [(3, 1.0)])], 3.0) == [3]
}

test "each round finds what the one before hid, over the whole range of samples" {
  channel = spikes(30, [(29, 1e300), (0, -1.0), (7, 1e-300), (3, 5e-324)])
  expect find([channel], 5.0) == [0, 3, 7, 29]
  expect find([channel], F64.max_value()) == []
}

test "a moment that's a glitch in several channels is listed once" {
  expect find([spikes(20, [(5, 1.0)]), spikes(20, [(5, -2.0)])], 3.0) == [5]
}

// Among 10 moments, the second would be only 3 deviations out.
test "a round judges all the channels before it takes a moment out" {
  expect find([spikes(11, [(8, 1.0)]), spikes(11, [(2, 1.0)])], 3.1) == [2, 8]
}

test "a moment that one channel takes out no longer hides another channel's glitch" {
  pair = spikes(14, [(2, 1.0), (8, 1.0)])
  expect find([pair], 3.0) == []
  expect find([pair, spikes(14, [(8, 1.0)])], 3.0) == [2, 8]
}

// The rule in whole numbers, so nothing is rounded. The limit is in thousandths.
fn exact_glitches(channels: [List<Int>], limit: Int) -> List<Int> {
  var found = List<Int>()
  loop {
    left = List.filled_by(channels[0].size, at => Int(at)).filter(at => not found.has(at))
    round = left.filter(at => {
      channels.any(samples => is_beyond(samples[at], left.map(other => samples[other]), limit))
    })

    if round.is_empty() { return found.sorted() }
    found.extend(round)
  }
}

// The squared distance and the variance are both multiplied by the square of the count.
fn is_beyond(sample: Int, all: [Int], limit: Int) -> Bool {
  squared_distance = (all.size * sample - all.sum()).pow(2)
  variance = all.size * all.sum(each => each * each) - all.sum().pow(2)
  i128(squared_distance) * 1_000_000 > i128(variance) * limit * limit
}

type Few = Int where 1 <= it <= 4
type Length = Int where 1 <= it <= 60

test "the glitches are those of an exact model, in any units" (
  seed: u32,
  count: Few,
  size: Length,
) {
  var rng = random.new(seed)
  whole = List.filled_by(count, _ => {
    spread = rng.below(4) + 1
    List.filled_by(size, _ => {
      if rng.below(10) == 0 { (-3).pow(rng.below(10)) } else { rng.below(spread) }
    })
  })

  // These offsets and units round nothing.
  channels: Rows = whole.map(samples => {
    offset = [0, 1000, -4_000_000_000_000_000][rng.below(3)]
    exponent = [-1074, -500, 0, 900][rng.below(4)]
    samples.map(sample => F64(sample + offset).ldexp(exponent))
  })

  // They're prime, since a sample could be exactly at a round limit, where rounding may decide.
  limit = each(3001, 3511, 5003)
  expect find(channels, F64(limit) / 1000.0).map(at => Int(at)) == exact_glitches(whole, limit)
}
