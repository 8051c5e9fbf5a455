// Checks the rules in NOTES.md from outside the package, on inputs that are meant to be awkward.

import random
import unmix { Options, Separation }
import ../src/helpers { Rows, are_white, bell_shaped, distance, mix }
import ./separating { signals_of }

type Few = Int where 1 <= it <= 5
type Length = Int where 1 <= it <= 24
type Sample = F64 where -1e300 <= it <= 1e300
type Level = Int where -1 <= it <= 1

data Settings {
  seed: u32,
  restarts: Few,
  required_restarts: Few,
  min_correlation: unmix.MinCorrelation,
  max_sources: Few?,
  noise_floor: unmix.NoiseFloor,
  max_iterations: Length,
}

fn peak(values: [F64]) -> F64 { values.map(value => value.abs()).max() else 0.0 }

fn Settings.options(self) -> Options {
  Options {
    restarts: @restarts,
    required_restarts: min(@required_restarts, @restarts),
    min_correlation: @min_correlation,
    max_sources: @max_sources,
    noise_floor: @noise_floor,
    max_iterations: @max_iterations,
  }
}

// Separates the channels, checks every rule, and returns how many are independent.
fn check_rules(channels: Rows, settings: Settings) -> Int {
  var rng = random.new(settings.seed)
  options = settings.options()
  separation = unmix.separate(channels, edit rng, options)
  expect separation.independent_channels <= min(channels.size, channels[0].size - 1)
  expect are_white(signals_of(separation))
  cutoff = 2.0 + 2.0 * F64(separation.sources.size).sqrt()
  for source in separation.sources {
    expect source.weights.any(weight => weight >= (1.0 - 2e-6) * peak(source.weights))
    expect source.weights.any(weight => weight > 0.0)
    expect source.matches.all(correlation => 0.0 <= correlation <= 1.0)
    expect source.is_noise_like == (source.non_gaussianity() <= cutoff)
    expect source.strength().is_finite() and 0.0 <= source.stability() <= 1.0
  }

  expect separation.sources.map(source => -source.strength()).is_sorted()
  check_rebuilding(channels, separation, options)

  fit = unmix.Fit.from_bytes(separation.fit().to_bytes())
  again = fit.apply(channels)
  expect fit == separation.fit()
  expect again.sources == separation.sources and again.without([]) == separation.without([])
  check_rebuilding(channels, again, options)
  separation.independent_channels
}

fn check_rebuilding(channels: Rows, separation: Separation, options: Options) {
  for index, _ in separation.sources {
    expect separation.without([index]).all(samples => samples.all(sample => sample.is_finite()))
  }

  for at, rebuilt in separation.without([]) {
    // Samples are compared as fractions of their channel's peak, so that they can be squared.
    unit = max(peak(channels[at]), F64.smallest_normal())
    original = channels[at].map(sample => sample / unit)
    missing = distance(rebuilt.map(sample => sample / unit), original)
    expect missing.is_near(separation.discarded[at] / unit, 1e-12)
    if separation.sources.size == separation.independent_channels {
      deviation = distance(original, List.filled(original.size, helpers.mean(original)))
      expect missing <= options.noise_floor * deviation + 1e-12
    }
  }
}

test "any numbers" (first: [Sample; 3], rest: List<[Sample; 3]>, settings: Settings) {
  rows = [first] + rest
  channels = List.filled_by(3, channel => rows.map(row => F64(row[channel])))
  _ = check_rules(channels, settings)
}

// So few values make for ties, exact symmetries and channels that depend on each other.
test "channels of -1, 0 and 1" (levels: [[Level; 5]; 4], settings: Settings) {
  independent = check_rules(levels.map(row => row.map(level => F64(level))), settings)
  rank = exact_rank(levels.map(row => row.map(level => level - row[0])))
  expect independent <= rank
  if settings.noise_floor <= 0.001 { expect independent == rank }
}

test "mixtures in any units" (sources: Few, sensors: Few, length: Length, settings: Settings) {
  var rng = random.new(settings.seed)
  mixed = mix(bell_shaped(edit rng, sensors, sources), bell_shaped(edit rng, sources, length))
  expect check_rules(in_any_units(mixed, edit rng), settings) <= sources
}

fn in_any_units(channels: Rows, edit rng: random.Rng) -> Rows {
  channels.map(samples => {
    scale = [1e-315, 1e-200, 1e-6, 1.0, 1e200, 1e285][rng.below(6)]
    offset = [0.0, 1.0, 1e6, 1e13][rng.below(4)]
    samples.map(sample => (sample + offset) * scale)
  })
}

fn moment(channels: Rows, at: Int) -> Rows { channels.map(samples => [samples[at]]) }

// Checks the rules for samples that needn't be anything like those that were learned from.
fn check_new_samples(fit: unmix.Fit, channels: Rows) {
  whole = fit.apply(channels) catch :too_far(at) {
    expect fit.apply(moment(channels, at)) fails :too_far(0)
    for earlier in 0..at { expect fit.apply(moment(channels, earlier)) succeeds }
    return
  }

  expect whole.fit() == fit
  for count in 0..=fit.sources.size {
    unwanted = List.filled_by(count, index => index)
    cleaned = whole.without(unwanted)
    expect cleaned.all(samples => samples.all(sample => sample.is_finite()))
    for at in 0..whole.sample_count {
      alone = fit.apply(moment(channels, at))
      expect alone.without(unwanted) == moment(cleaned, at)
      expect signals_of(alone) == moment(signals_of(whole), at)
    }
  }

  for at, rebuilt in whole.without([]) {
    unit = max(peak(channels[at] + rebuilt), F64.smallest_normal())
    missing = distance(rebuilt.map(each => each / unit), channels[at].map(each => each / unit))
    expect missing.is_near(whole.discarded[at] / unit, 1e-12)
  }
}

test "new samples in any units get finite answers or a refusal, alone or together" (
  sources: Few,
  sensors: Few,
  length: Length,
  settings: Settings,
) {
  var rng = random.new(settings.seed)
  mixed = mix(bell_shaped(edit rng, sensors, sources), bell_shaped(edit rng, sources, length))
  fit = unmix.separate(in_any_units(mixed, edit rng), edit rng, settings.options()).fit()
  check_new_samples(fit, in_any_units(bell_shaped(edit rng, sensors, 5), edit rng))
}

test "any new numbers" (learned: [[Sample; 4]; 2], later: [[Sample; 3]; 2], settings: Settings) {
  var rng = random.new(settings.seed)
  channels: Rows = learned.map(row => row.map(sample => F64(sample)))
  fit = unmix.separate(channels, edit rng, settings.options()).fit()
  check_new_samples(fit, later.map(row => row.map(sample => F64(sample))))
}

// The new samples are built from the weights alone, so what a fit should make of them is known.
test "a fit undoes its own weights" (sources: Few, sensors: Few, settings: Settings) {
  var rng = random.new(settings.seed)
  mixed = mix(bell_shaped(edit rng, sensors, sources), bell_shaped(edit rng, sources, 20))
  fit = unmix.separate(mixed, edit rng, settings.options()).fit()
  signals = bell_shaped(edit rng, fit.sources.size, 4)
  sensed =
    List.filled_by(sensors, at => fit.sources.map(each => each.weights[at]) + [fit.means[at]])
  steady: Rows = [[1.0; 4]]
  later = fit.apply(mix(sensed, signals + steady))
  expect helpers.rows_are_near(signals_of(later), signals, 1e-6)
  for index in 0..signals.size {
    var quieted = signals + steady
    quieted[index].fill(0.0)
    expect helpers.rows_are_near(later.without([index]), mix(sensed, quieted), 1e-9)
  }
}

// Channels that were almost copies make for huge signals that cancel, and those cost digits.
test "with a source for each channel, any new samples come back" (seed: u32, sensors: Few) {
  var rng = random.new(seed)
  (apart, common) = (each(1.0, 1e-7), bell_shaped(edit rng, 1, 20)[0])
  learned = List.filled_by(sensors, _ => common.map(sample => sample + apart * rng.normal()))
  options = Options { restarts: 1, max_iterations: 5, noise_floor: 1e-9 }
  fit = unmix.separate(learned, edit rng, options).fit()
  channels = bell_shaped(edit rng, sensors, 4)
  later = fit.apply(channels)
  swing = max(1.0, peak(signals_of(later).map(signal => peak(signal))))
  for at, rebuilt in later.without([]) {
    expect distance(rebuilt, channels[at]) <= 1e-12 * peak(learned[at]) * swing
  }
}

// The restarts are left out, since each takes memory. These channels converge in a few iterations.
data Limits { required: unmix.Positive, sources: unmix.Positive, iterations: unmix.Positive }

test "any limits that their types allow get an answer or a refusal" (seed: u32, limits: Limits) {
  var rng = random.new(seed)
  channels: Rows = [[3.0, -1.0, 1.0, -3.0], [1.0, 1.0, -1.0, -1.0]]
  options = Options { max_sources: limits.sources, max_iterations: limits.iterations }
  expect unmix.separate(channels, edit rng, options).sources.size == min(limits.sources, 2)

  demanding = Options { ..options, required_restarts: limits.required }
  if limits.required > options.restarts {
    expect unmix.separate(channels, edit rng, demanding) fails :too_few_restarts
  } else {
    expect unmix.separate(channels, edit rng, demanding) succeeds
  }
}

// In a repeating signal, the rounding errors of a long sum don't cancel out.
test "a million samples add no source and lose no accuracy" {
  set_time_limit(120s)
  size = 1_000_000
  a = List.filled_by(size, at => if at % 10 < 3 { 0.7 } else { 0.1 })
  b = List.filled_by(size, at => if at % 13 < 6 { 100.3 } else { 99.9 })
  channels = [a, b, List.filled_by(size, at => 0.3 * a[at] - 1.7 * b[at])]

  var rng = random.new(1)
  options = Options { restarts: 1, max_iterations: 1, noise_floor: 1e-9 }
  separation = unmix.separate(channels, edit rng, options)
  expect separation.sources.size == 2
  expect helpers.rows_are_near(separation.without([]), channels, 1e-12)
  expect separation.fit().apply(channels).sources == separation.sources
}

// Gaussian elimination in whole numbers, so nothing is rounded.
fn exact_rank(take rows: List<List<Int>>) -> Int {
  var left = rows, rank = 0
  while left.pop() is some(pivot) {
    column = pivot.find_where(value => value != 0) else continue
    rank += 1
    left = left.map(row => {
      List.filled_by(row.size, at => row[at] * pivot[column] - pivot[at] * row[column])
    })
  }

  rank
}
