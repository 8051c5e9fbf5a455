// Checks from outside the package that the recording decides the order and signs of the sources,
// and the seed doesn't, even where their strengths and weights tie.

import math
import random
import unmix { Options, Source }
import ../src/helpers {
  Rows, are_near, bell_shaped, correlation, distance, dot, mean, mix, mixing, rows_are_near, scaled,
  switches, true_sources,
}
import ../src/whitening
import ./separating { separated, signals_of }

test "the sources come strongest first, with their largest weight positive" (seed: u16) {
  truth = true_sources()

  // Turning every channel over turns the signals over, and leaves the weights as they were.
  sign = each(1.0, -1.0)
  channels = scaled(mix(mixing, truth), sign)
  for at, source in separated(channels, Options { restarts: 3 }, seed).sources {
    expect sign * correlation(source.signal, truth[at]) > 0.995

    deviation = distance(truth[at], List.filled(1000, mean(truth[at])))
    expect are_near(source.weights, mixing.map(sensor => sensor[at] * deviation), 0.2)
  }
}

test "other random numbers give the same sources, in the same order" (seed: u16) {
  channels = mix(mixing, true_sources(300))
  (first, second) = (separated(channels), separated(channels, seed: seed))
  expect rows_are_near(signals_of(first), signals_of(second), 1e-4)
}

test "of two weights that are equally large, the first is positive" {
  sign = each(1.0, -1.0)
  separation = separated([[sign, -sign], [-sign, sign]], seed: each(0..4))
  expect separation.sources.map(source => source.weights) == [[1.0, -1.0]]
  expect signals_of(separation) == [[sign, -sign]]
}

test "a pair of sensors that mirror each other doesn't leave the sign to chance" (seed: u16) {
  mixed = mix(mixing, true_sources(300))
  channels = mixed + [mixed[0].map(sample => 5.0 - sample)]
  source = separated(channels, Options { restarts: 2 }, seed).sources[0]
  expect source.weights[0] > 0.0 and source.weights[3].is_near(-source.weights[0], 1e-12)
}

// Rounded to 20 bits, the tied weights of this size fall either way.
test "weights that tie don't leave the sign to chance, whatever their size" {
  size = each(1.0, 1_048_577.0)
  signals = scaled(switches(2), size)
  source = separated(mix([[1.0, 0.5], [-1.0, 0.25]], signals), seed: each(0..10)).sources[0]
  expect are_near(source.weights, [size, -size], 1e-6 * size)
}

fn have_strength_of_1(sources: [Source]) -> Bool {
  strength = sources[0].strength()
  strength.is_near(1.0, 1e-12) and sources.all(source => source.strength() == strength)
}

test "sources that are equally strong don't leave the order to chance" (seed: u16) {
  // Channels that are already white hold every source with a strength of 1.
  white = whitening.whiten(mix(mixing, true_sources(300)), 1e-6).signals
  (first, second) = (separated(white), separated(white, seed: seed))
  expect rows_are_near(signals_of(first), signals_of(second), 1e-4)
  expect have_strength_of_1(second.sources)
}

test "of two sources that are equally strong, the one in the earlier channel comes first" {
  channels = switches(2)
  expect rows_are_near(signals_of(separated(channels, seed: each(0..8))), channels, 1e-6)
}

// The sources swap parts halfway through, and their strengths differ only by what the seed leaves.
test "strengths that tie don't leave the order to chance" {
  var rng = random.new(16)
  parts = bell_shaped(edit rng, 2, 100).map(part => part.map(sample => sample.powi(3)))
  (near, far) = (rng.normal(), rng.normal())
  channels = mix([[near, far], [far, near]], [parts[0] + parts[1], parts[1] + parts[0]])
  options = Options { restarts: 3 }
  (first, second) = (separated(channels, options, 0), separated(channels, options, each(1..4)))
  expect rows_are_near(signals_of(first), signals_of(second), 1e-4)
}

// Both have a length of 5, and 5 + 0 / 2 is 3 + 4 / 2.
test "weights of (5, 0) and (3, 4) don't leave the order to chance" {
  channels = mix([[5.0, 3.0], [0.0, 4.0]], switches(2))
  (first, second) = (separated(channels), separated(channels, seed: each(0..10)))
  expect rows_are_near(signals_of(first), signals_of(second), 1e-4)
}

test "equally strong sources are ordered by the sum of weights[i] / (i + pi)" (seed: u16) {
  var rng = random.new(seed)
  white = whitening.whiten(bell_shaped(edit rng, 4, 20), 1e-6).signals
  sources = separated(white, Options { restarts: 1, max_iterations: 2 }, seed).sources
  expect sources.size == 4 and have_strength_of_1(sources)

  factors = [0.0, 1.0, 2.0, 3.0].map(i => 1.0 / (i + math.pi))
  leans = sources.map(source => dot(source.weights, factors))
  expect leans.reversed().is_sorted()
}

test "a strength is the length of the weights, to a millionth" (seed: u16) {
  var rng = random.new(seed)
  weights = bell_shaped(edit rng, 1, 1 + rng.below(6))[0]
  scale = each(1e-300, 1.0, 1e299)
  length = dot(weights, weights).sqrt() * scale
  source = separated(weights.map(weight => [weight * scale, -weight * scale])).sources[0]
  expect source.strength().is_near(length, 1e-6 * length)
}

test "strengths tie within a millionth, at any scale" {
  (scale, ratio) = (each(1e-300, 1.0, 1.2345678, 1e299), each(1.0 + 9e-7, 1.0 + 1.1e-6))
  sources = separated(mix([[scale, 0.0], [0.0, scale * ratio]], switches(2))).sources
  is_tie = ratio < 1.0 + 1e-6
  expect (sources[0].strength() == sources[1].strength()) == is_tie
  expect correlation(sources[0].signal, switches(2)[if is_tie { 0 } else { 1 }]) > 0.9999
}

fn signals_from_seed(channels: Rows, seed: Int) -> Rows {
  signals_of(separated(channels, Options { restarts: 3 }, seed))
}

fn check_seeds_agree(channels: Rows) {
  first = signals_from_seed(channels, 0)
  for seed in 1..4 {
    expect rows_are_near(signals_from_seed(channels, seed), first, 1e-4)
  }
}

test "any two sources with small whole weights of one length keep their order and signs" {
  // These are all the weights from -3 to 3 in three channels, up to their sign.
  all = List.filled_by(171, n => [n % 7, n / 7 % 7, n / 49].map(digit => F64(digit - 3)))
  for at, a in all {
    for b in all[..at].filter(b => dot(b, b) == dot(a, a)) {
      check_seeds_agree(mix(List.filled_by(3, channel => [a[channel], b[channel]]), switches(2)))
    }
  }
}

// The two sources swap parts halfway through, so they're exactly as strong, but the iterations
// only creep up on them.
fn like_machines(seed: Int) -> Rows {
  var rng = random.new(seed)
  a = List.filled_by(100, _ => rng.normal().powi(3))
  b = List.filled_by(100, _ => rng.normal().powi(3))
  (near, far) = (rng.normal(), rng.normal())
  mix([[near, far], [far, near]], [a + b, b + a])
}

test "two like machines between two like sensors keep their order and signs" {
  channels = like_machines(each(0..200))
  first = signals_from_seed(channels, 0)
  for at, signal in signals_from_seed(channels, each(1..4)) {
    expect correlation(signal, first[at]) > 0.99999999
  }
}

// About one of these short recordings in 300 fits several rotations almost equally well, as the
// second one here does. Seeds then find different sources, which no order could line up.
test "seeds that find the same like machines give them the same order and signs" (seed: u32) {
  channels = like_machines(each<Int>(seed, 1_350_411_263))
  (first, second) = (signals_from_seed(channels, 0), signals_from_seed(channels, each(1..4)))
  either_way = second + second.map(signal => signal.map(sample => -sample))
  if first.all(signal => either_way.any(other => are_near(signal, other, 1e-7))) {
    expect rows_are_near(first, second, 1e-7)
  }
}
