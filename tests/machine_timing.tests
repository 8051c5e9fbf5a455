// Checks from outside the package that machines aren't returned as blends if they start together,
// knock, surge, run in step or take turns. A blend of those can be less like a bell than they are.

import math { tau }
import random
import unmix { Separation }
import ../src/helpers {
  Rows, are_near, bell_shaped, correlation, distance, has_signal, heard_anyhow, mean, mix,
  two_sensors,
}
import ./separating { check_recovered, check_with_any_sensors, reliable_signals, separated }
import ./workshop

const length = 8000

fn motor(speed: F64, size: Size = length) -> List<F64> {
  List.filled_by(size, at => (speed * F64(at)).sin())
}

fn tone(hertz: Int, rate: Int, phase: F64, size: Size) -> List<F64> {
  List.filled_by(size, at => (tau * F64(hertz * at) / F64(rate) + phase).sin())
}

fn fan(seed: Int) -> List<F64> {
  var rng = random.new(seed)
  bell_shaped(edit rng, 1, length)[0]
}

fn only_while(machines: Rows, is_on: fn(Int) -> Bool) -> Rows {
  machines.map(samples => {
    List.filled_by(samples.size, at => if is_on(at) { samples[at] } else { 0.0 })
  })
}

// It knocks in the middle of each period.
fn knocking(samples: [F64], knock: F64, period: Int) -> List<F64> {
  List.filled_by(
    samples.size,
    at => samples[at] + if at % period == period / 2 { knock } else { 0.0 },
  )
}

// It surges for the first fiftieth of each period.
fn surging(samples: [F64], gain: F64, period: Int) -> List<F64> {
  List.filled_by(
    samples.size,
    at => samples[at] * if at % period < period / 50 { gain } else { 1.0 },
  )
}

fn with_noise(channels: Rows, deviation: F64, edit rng: random.Rng) -> Rows {
  channels.map(samples => samples.map(sample => sample + deviation * rng.normal()))
}

fn check_no_reliable_blend(machines: Rows, separation: Separation) {
  expect reliable_signals(separation).all(signal => has_signal(machines, signal, 0.95))
}

fn centered(samples: [F64]) -> List<F64> {
  middle = mean(samples)
  samples.map(sample => sample - middle)
}

// The second machine is the stronger, so it's source 0.
fn check_told_apart(machines: Rows, weights: Rows) {
  separation = separated(mix(two_sensors, machines), seed: each(1..=5))
  expect separation.sources.size == 2
  for at, source in separation.sources {
    expect source.is_reliable and correlation(source.signal, machines[1 - at]) >= 0.99
    expect are_near(source.weights, weights[at], 0.02)
  }

  expect distance(centered(separation.without([0])[0]), centered(machines[0])) <= 0.02
}

test "two motors that start together are told apart" {
  motors = only_while([motor(0.83), motor(0.47)], at => at >= 4000)
  check_told_apart(motors, [[0.3, 0.5], [0.5, 0.2]])
}

test "two motors are recovered, whenever they start" {
  start = 400 * each(0..=18)
  motors = only_while([motor(0.83), motor(0.47)], at => at >= start)
  check_recovered(motors, separated(mix(two_sensors, motors)), closely: 0.99)
}

test "two motors that keep starting and stopping together are recovered" {
  on_for = 100 * each(1..=9)
  motors = only_while([motor(0.83), motor(0.47)], at => at % 1000 < on_for)
  check_recovered(motors, separated(mix(two_sensors, motors)), closely: 0.99)
}

test "three machines that start together are recovered from noisy sensors" {
  var rng = random.new(each(1..=3))
  machines = only_while(workshop.machines(0, length), at => at >= 4000)
  channels = with_noise(workshop.heard(machines), 0.02, edit rng)
  check_recovered(machines, separated(channels), closely: 0.99)
}

test "machines that start late are recovered, though the sensors' noise fills most of the time" {
  var rng = random.new(1)
  machines = only_while(workshop.machines(0, length), at => at >= 6000)
  channels = with_noise(workshop.heard(machines), 0.02, edit rng)
  check_recovered(machines, separated(channels), closely: 0.99)
}

test "two motors that knock are told apart" {
  motors = [knocking(motor(0.83), 13.0, 997), knocking(motor(0.47), 13.0, 1009)]
  check_told_apart(motors, [[0.49, 0.817], [0.815, 0.326]])
}

test "a motor that knocks is told from a fan" {
  (knock, period) = each((13.0, 1000), (25.0, 4000))
  machines = [knocking(motor(0.83), knock, period), fan(each(2..=4))]
  check_recovered(machines, separated(mix(two_sensors, machines)), closely: 0.99)
}

test "a motor that surges is told from a fan" {
  machines = [surging(motor(0.83), 4.8, 1000), fan(each(2, 3, 5056, 5116))]
  check_recovered(machines, separated(mix(two_sensors, machines)), closely: 0.99)
}

test "no size of knock makes a reliable blend with a fan" {
  machines = [knocking(motor(0.83), F64(each(0..=40)), each(1000, 4000)), fan(2)]
  check_no_reliable_blend(machines, separated(mix(two_sensors, machines)))
}

test "hum is told from its second harmonic" {
  tones = [tone(50, 500, 0.0, length), tone(100, 500, 0.0, length)]
  check_told_apart(tones, [[0.424, 0.707], [0.707, 0.283]])
}

test "hum and a harmonic of any phase are recovered" {
  (hum, harmonic, rate) = each((50, 150, 400), (50, 100, 250), (50, 100, 500), (60, 120, 600))
  phase = tau * F64(each(0..120)) / 120.0
  tones = [tone(hum, rate, 0.0, 4000), tone(harmonic, rate, phase, 4000)]
  check_recovered(tones, separated(mix(two_sensors, tones)), closely: 0.99)
}

// These aren't quite independent, and a blend of them can be more lopsided than either.
test "a motor that turns in step with the hum is told from it" (seed: u32) {
  var rng = random.new(seed)
  (multiple, phase) = (each(0.5, 1.5, 2.0, 3.0), 6.3 * rng.float())
  hum = List.filled_by(1500, at => (0.31 * F64(at)).sin())
  motor = List.filled_by(1500, at => (0.31 * multiple * F64(at) + phase).sin())
  check_with_any_sensors([hum, motor], edit rng)
}

// README.md warns of this.
test "hum that reaches each sensor at its own phase is two sources, and both have to go" {
  sawtooth = workshop.machines(0, length)[1]
  wanted = mix([[1.0], [0.5], [-1.0]], [sawtooth])
  channels = List.filled_by(3, sensor => {
    List.filled_by(length, at => wanted[sensor][at] + (0.31 * F64(at) + F64(sensor)).sin())
  })

  separation = separated(channels)
  expect separation.sources.size == 3 and separation.sources[0].is_reliable
  expect correlation(separation.sources[0].signal, sawtooth).abs() >= 0.99
  expect worst_distance(separation.without([1, 2]), wanted) <= 0.02
  expect worst_distance(separation.without([each(1, 2)]), wanted) > 0.3
}

// How far apart the furthest pair of channels is, once each has its mean taken off.
fn worst_distance(a: Rows, b: Rows) -> F64 {
  distances = List.filled_by(a.size, at => distance(centered(a[at]), centered(b[at])))
  distances.max() else panic("there are channels")
}

// Timing alone would get the next five wrong, since the machines follow one another more closely
// than some blends of them do.

test "two pumps that take turns are recovered" {
  (on_for, period) = each((1, 6), (2, 10), (10, 110), (100, 1000))
  pumps = [0, period / 2].map(delay => {
    List.filled_by(3000, at => if (at + delay) % period < on_for { 1.0 } else { 0.0 })
  })

  check_recovered(pumps, separated(mix(two_sensors, pumps)), closely: 0.99)
}

// Outputs that are stopped early haven't settled, and mustn't be taken to be circling a source.
test "two pumps that take turns aren't reliable if the restarts are cut short" {
  pumps = [0, 500].map(delay => {
    List.filled_by(3000, at => if (at + delay) % 1000 < 100 { 1.0 } else { 0.0 })
  })

  options = unmix.Options { max_iterations: each(2, 3) }
  sources = separated(mix(two_sensors, pumps), options).sources
  expect sources.size == 2 and sources.all(source => not source.is_reliable)
}

test "two motors of one speed that take turns are recovered" {
  period = each(20, 110, 1000)
  motors = [0, period / 2].flat_map(delay => {
    only_while([motor(0.83, 3000)], at => (at + delay) % period < period / 10)
  })

  check_recovered(motors, separated(mix(two_sensors, motors)), closely: 0.99)
}

// They're loud together, as blends of machines that start together are, but their link is weaker.
test "two motors of one speed whose spells overlap are recovered" {
  motors = [(300, 1000), (390, 1300)].flat_map(((on_for, period)) => {
    only_while([motor(0.83)], at => at % period < on_for)
  })

  check_recovered(motors, separated(mix(two_sensors, motors)), closely: 0.98)
}

test "a hiss and its echo are recovered" {
  var rng = random.new(1)
  hiss = List.filled_by(3000, _ => rng.float())
  delay = each(1, 2, 34)
  machines = [hiss, hiss[delay..] + hiss[..delay]]
  check_recovered(machines, separated(mix(two_sensors, machines)), closely: 0.99)
}

// The rest draw machines of each kind, and any sensors. Drawn numbers lean toward the ends of their
// ranges, and the hard cases are in the middle, so the seed chooses those.

type Several = Int where 2 <= it <= 3

// No two have nearly the same speed.
fn any_motors(count: Size, edit rng: random.Rng) -> Rows {
  var slowest = [0.2, 0.7, 1.2, 1.7, 2.2]
  rng.shuffle(edit slowest)
  slowest[..count].map(speed => motor(speed + 0.4 * rng.float(), 4000))
}

// Few restarts keep these quick. Now and then a single one misses, which the rating allows for.
fn separated_anyhow(machines: Rows, edit rng: random.Rng) -> Separation {
  channels = heard_anyhow(machines, edit rng)
  unmix.separate(channels, edit rng, unmix.Options { restarts: 3, required_restarts: 2 })
}

test "any motors that run only together are recovered" (seed: u32, count: Several) {
  var rng = random.new(seed)
  period = 1000 + rng.below(3001)
  off_for = period * rng.below(91) / 100
  motors = only_while(any_motors(count, edit rng), at => at % period >= off_for)
  check_recovered(motors, separated_anyhow(motors, edit rng), closely: 0.99)
}

// At these sizes, a knock or a surge brings a motor's values close to a bell's.
test "no motors that knock or surge come back as a reliable blend" (seed: u32, has_fan: Bool) {
  var rng = random.new(seed)
  var machines = any_motors(2, edit rng).map(samples => {
    period = 200 + rng.below(1800)
    knock = F64(period).sqrt() * (0.3 + 0.2 * rng.float())
    if rng.chance(0.5) { return knocking(samples, knock, period) }
    surging(samples, 4.0 + 2.0 * rng.float(), period)
  })

  if has_fan { machines[1] = bell_shaped(edit rng, 1, 4000)[0] }
  check_no_reliable_blend(machines, separated_anyhow(machines, edit rng))
}

test "any tones that repeat together within a few samples are recovered" (
  seed: u32,
  count: Several,
) {
  var rng = random.new(seed)
  period = 7 + rng.below(18)
  var multiples = List.filled_by((period - 1) / 2, at => at + 1)
  rng.shuffle(edit multiples)
  tones = multiples[..count].map(multiple => tone(multiple, period, tau * rng.float(), 2000))

  // A trace of a third tone can hide a slight blend of two that are close in pitch.
  closely = if count == 2 { 0.99 } else { 0.97 }
  check_recovered(tones, separated_anyhow(tones, edit rng), closely)
}
