import random
import ./helpers { Rows }

// A channel of zeros, apart from these samples.
fn spikes(size: Size, samples: [(Int, F64)]) -> List<F64> {
  var channel = List.filled(size, 0.0)
  for (at, sample) in samples { channel[at] = sample }
  channel
}

test "a lone sample among 11 is the square root of 10 deviations out, whatever its size" {
  channel = spikes(11, [(4, each(1.0, -1.0) * each(5e-322, 1e-200, 11.0, 1e300))])
  expect find([channel], 3.162277659) == [4]
  expect find([channel], 3.162277661) == []
}

// The lone sample is 100 deviations out, so each 100 steps give the channel a deviation of 1 step.
fn with_lone_sample(offset: F64, steps: F64) -> List<F64> {
  var channel = List.filled(10_001, offset)
  channel[9] += steps * (offset.nextafter(0.0) - offset)
  channel
}

test "a channel is flat just if it gives no source, up to a deviation of 16 steps" {
  (offset, steps) = (each(0.1, -7.3, 1e15, 1e299, 1e-310), each(1.0, 1600.0, 1601.0))
  channel = with_lone_sample(offset, steps)
  expect find([channel], 3.0).size == if steps > 1600.0 { 1 } else { 0 }
  expect find([channel], 3.0).size == whitening.whiten([channel], 1e-6).signals.size
}

test "an offset costs no accuracy, even if the channel is only just not flat" {
  channel = with_lone_sample(each(0.1, -7.3, 1e15, 1e299), 1601.0)
  expect find([channel], 99.99999995) == [9]
  expect find([channel], 100.00000005) == []
}

test "a flat channel has no glitches" {
  channel = List.filled(each(0, 1, 11, 1000), each(0.0, 0.1, -1e300, 5e-324))
  expect find([channel], 3.0) == []
}

test "a flat channel doesn't keep a later one from being judged" {
  expect find([spikes(20, []), spikes(20, [(3, 1.0)])], 3.0) == [3]
}

test "each round finds what the one before hid, over the whole range of samples" {
  channel = spikes(30, [(29, 1e300), (0, -1.0), (7, 1e-300), (3, 5e-322)])
  expect find([channel], 5.0) == [0, 3, 7, 29]
  expect find([channel], F64.max_value()) == []
}

test "a moment that's a glitch in several channels is listed once" {
  expect find([spikes(20, [(5, 1.0)]), spikes(20, [(5, -2.0)])], 3.0) == [5]
}

// Among 10 moments, the second would be only 3 deviations out.
test "a round judges all the channels before it takes a moment out" {
  expect find([spikes(11, [(8, 1.0)]), spikes(11, [(2, 1.0)])], 3.1) == [2, 8]
}

test "a moment that one channel takes out no longer hides another channel's glitch" {
  pair = spikes(14, [(2, 1.0), (8, 1.0)])
  expect find([pair], 3.0) == []
  expect find([pair, spikes(14, [(8, 1.0)])], 3.0) == [2, 8]
}

// Its samples are whole numbers, and it's flat if their deviation is at most `rounding`.
data Exact { samples: List<Int>, rounding: Int }

// The rule in whole numbers, so nothing is rounded. The limit is in thousandths.
fn exact_glitches(channels: [Exact], limit: Int) -> List<Int> {
  var found = List<Int>()
  loop {
    left = List.filled_by(channels[0].samples.size, at => Int(at)).filter(at => not found.has(at))
    round = left.filter(at => {
      channels.any(each => {
        is_beyond(each.samples[at], left.map(other => each.samples[other]), each.rounding, limit)
      })
    })

    if round.is_empty() { return found.sorted() }
    found.extend(round)
  }
}

// The squared distance and the variance are both multiplied by the square of the count.
fn is_beyond(sample: Int, all: [Int], rounding: Int, limit: Int) -> Bool {
  squared_distance = (all.size * sample - all.sum()).pow(2)
  variance = all.size * all.sum(each => each * each) - all.sum().pow(2)
  variance > (all.size * rounding).pow(2)
    and i128(squared_distance) * 1_000_000 > i128(variance) * limit * limit
}

type Few = Int where 1 <= it <= 4
type Length = Int where 1 <= it <= 60

test "the glitches are those of an exact model, in any units" (
  seed: u32,
  count: Few,
  size: Length,
) {
  var rng = random.new(seed)
  whole = List.filled_by(count, _ => {
    spread = rng.below(4) + 1
    List.filled_by(size, _ => {
      if rng.below(10) == 0 { (-3).pow(rng.below(10)) } else { rng.below(spread) }
    })
  })

  // These offsets and units round nothing.
  var channels = Rows(), exact = List<Exact>()
  for samples in whole {
    offset = [0, 1000, -4_000_000_000_000_000][rng.below(3)]
    exponent = [-1074, -500, 0, 900][rng.below(4)]
    channels.push(samples.map(sample => F64(sample + offset).ldexp(exponent)))

    // A step of the last digit is 1 in the smallest units, and else 1/2 at the largest offset.
    // Otherwise it's far below the least deviation that whole numbers can have.
    rounding = if exponent == -1074 { 16 } else if offset < 0 { 8 } else { 0 }
    exact.push(Exact { samples, rounding })
  }

  // They're prime, since a sample could be exactly at a round limit, where rounding may decide.
  limit = each(3001, 3511, 5003)
  expect find(channels, F64(limit) / 1000.0).map(at => Int(at)) == exact_glitches(exact, limit)
}
