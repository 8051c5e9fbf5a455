import ./src/helpers {
  Rows, are_near, are_white, bell_shaped, correlation, distance, mix, mixing, rows_are_near,
  switches, true_sources,
}
import ./tests/separating { separated, signals_of }

fn with_offsets(channels: Rows) -> Rows {
  List.filled_by(channels.size, at => channels[at].map(sample => sample + 10.0 * F64(at) - 5.0))
}

test "three machines are recovered from three sensors, and all are reliable" (seed: u16) {
  truth = true_sources()
  separation = separated(mix(mixing, truth), seed: seed)
  expect separation.sources.size == 3 and are_white(signals_of(separation))
  expect truth.all(signal => helpers.has_signal(signals_of(separation), signal, 0.995))
  for source in separation.sources {
    expect source.is_reliable and source.recurrences == 10 and source.stability() > 0.9999
  }
}

test "two pumps that each run a fifth of the time are told apart" {
  pumps = [50, 35].map(period => {
    List.filled_by(700, at => if at % period < period / 5 { 1.0 } else { 0.0 })
  })

  separation = separated(mix([[2.0, 1.0], [-1.0, 0.8]], pumps))
  for at, source in separation.sources {
    expect source.is_reliable and correlation(source.signal, pumps[at]) > 0.99
  }
}

test "a source with a NaN or an infinity in it doesn't pass for finite" {
  (good, bad) = (separated([[1.0, -1.0]]).sources[0], [1.0, each(F64.nan(), -F64.infinity())])
  expect good.is_finite()
  expect not Source { ..good, signal: bad }.is_finite()
  expect not Source { ..good, weights: bad }.is_finite()
  expect not Source { ..good, matches: bad }.is_finite()
  expect not Source { ..good, tied_length: bad[1] }.is_finite()
  expect not Source { ..good, score: bad[1] }.is_finite()
}

test "more sensors than sources give no more sources" {
  sensors = mixing + [[1.0, 1.0, 1.0], [0.0, 0.0, 0.0], mixing[0]]
  separation = separated(mix(sensors, true_sources()), Options { max_sources: each(none, 3, 5) })
  expect separation.independent_channels == 3 and separation.sources.size == 3
}

test "the largest max_sources is no limit" {
  expect separated([[1.0, 3.0]], Options { max_sources: Int.max_value() }).sources.size == 1
}

// The first channel leaves this fraction of the second one's standard deviation unexplained.
fn pair_apart_by(fraction: F64) -> Rows {
  mix([[1.0, 0.0], [(1.0 - fraction * fraction).sqrt(), fraction]], switches(2))
}

test "the caller's noise floor decides what's independent" {
  noise_floor = each(1e-9, 1e-7, 1e-6, 1e-4, 0.01, 0.5, 0.99)
  above = separated(pair_apart_by(1.001 * noise_floor), Options { noise_floor })
  expect above.independent_channels == 2 and above.sources.size == 2

  below = separated(pair_apart_by(0.999 * noise_floor), Options { noise_floor })
  expect below.independent_channels == 1 and below.sources.size == 1
  expect are_near(below.discarded, [0.0, 0.999 * noise_floor], 1e-14)
}

test "the defaults are the ones in the README" {
  expect Options {} == Options {
    restarts: 10,
    required_restarts: none,
    min_correlation: 0.95,
    max_sources: none,
    noise_floor: 1e-6,
    max_iterations: 200,
    skipped: [],
  }
}

test "max_sources drops the sensors' own noise" {
  var rng = random.new(3)
  truth = true_sources()
  sensors: Rows = [
    mixing[0] + [0.01, 0.0],
    mixing[1] + [0.0, 0.0],
    mixing[2] + [0.0, 0.0],
    [1.0, 1.0, 1.0, 0.0, 0.0],
    [0.0, 0.0, 0.0, 0.0, 0.01],  // This sensor is dead.
  ]

  channels = mix(sensors, truth + bell_shaped(edit rng, 2, 1000))
  separation = separated(channels, Options { max_sources: 3 })
  expect separation.independent_channels == 5 and separation.sources.size == 3
  expect truth.all(signal => helpers.has_signal(signals_of(separation), signal, 0.995))
  expect separation.discarded[4].is_near(0.01, 0.001)
}

test "channels that never vary have no sources" {
  separation = separated(each<Rows>([[2.0, 2.0, 2.0], [0.0, 0.0, 0.0]], [[2.0], [0.0]]))
  expect separation.sources.is_empty() and separation.means == [2.0, 0.0]
}

test "among channels of noise, the machines are reliable and no chance pattern that recurs is" {
  var rng = random.new(5)
  truth = true_sources()
  channels = mix(bell_shaped(edit rng, 11, 11), truth + bell_shaped(edit rng, 8, 1000))
  sources = separated(channels).sources
  expect sources.count(source => source.recurrences >= 8) == 4

  reliable = sources.filter(source => source.is_reliable)
  expect reliable.size == 3
  expect truth.all(signal => reliable.any(found => correlation(found.signal, signal).abs() > 0.97))
  for source in sources {
    is_machine = helpers.has_signal(truth, source.signal, 0.97)
    expect (source.non_gaussianity() > 2.0 * F64(11).sqrt()) == is_machine
    expect source.is_noise_like != is_machine
  }
}

test "a square wave's non-Gaussianity is its contrast's distance from a bell's, in standard errors" {
  // The bell's figures are worked out again, by summing over its density.
  points = List.filled_by(2001, at => F64(at - 1000) / 100.0)
  density = points.map(x => (-x * x / 2.0).exp() / math.tau.sqrt() / 100.0)
  bell = helpers.dot(density, points.map(x => x.cosh().ln()))
  spread = helpers.dot(density, points.map(x => (x.cosh().ln() - bell).powi(2)))
  fixed = helpers.dot(density, points.map(x => x.cosh().ln() * (x * x - 1.0))).powi(2) / 2.0
  error = ((spread - fixed) / 100.0).sqrt()

  source = separated([List.filled_by(100, at => F64(at % 2))]).sources[0]
  expect source.non_gaussianity().is_near((F64(1).cosh().ln() - bell) / error, 1e-9)
}

test "restarts that are cut short make nothing reliable" {
  separation = separated(mix(mixing, true_sources()), Options { max_iterations: 1 })
  expect separation.sources.size == 3
  expect separation.sources.all(source => not source.is_reliable)
}

test "one restart makes nothing reliable, unless the caller says that one is enough" {
  channels = mix(mixing, true_sources())
  expect separated(channels, Options { restarts: 1 }).sources.all(each => not each.is_reliable)
  expect separated(channels, Options { restarts: 1, required_restarts: 1 }).sources
    .all(each => each.is_reliable)
}

expect [1, 2, 3, 5, 10, 11].map(restarts => Options { restarts }.required_recurrences())
  == [2, 2, 3, 4, 8, 9]

test "the same random numbers give the same answer" {
  channels = mix(mixing, true_sources(200))
  expect separated(channels) == separated(channels)
}

test "keeping every source gives the channels back" {
  channels = with_offsets(mix(mixing + [[1.0, 1.0, 1.0], [0.0, 0.0, 0.0]], true_sources()))
  options = Options { max_iterations: each(1, 200) }
  expect rows_are_near(separated(channels, options).without([]), channels, 1e-12)
}

test "leaving sources out gives what the sensors would have heard without them" {
  truth = true_sources(4000)
  separation = separated(with_offsets(mix(mixing, truth)), Options { restarts: 3 })
  unwanted = each<List<Int>>([0], [1], [2], [2, 0], [1, 1])

  // Nothing tells a source's mean from a sensor's offset, so the mean stays.
  quieted = List.filled_by(3, at => {
    if unwanted.has(at) { List.filled(4000, helpers.mean(truth[at])) } else { truth[at] }
  })

  cleaned = separation.without(unwanted)
  for at, expected in with_offsets(mix(mixing, quieted)) {
    expect distance(cleaned[at], expected) < 0.08
  }
}

test "leaving a source out removes all of it, and nothing else" {
  channels = with_offsets(mix(mixing, true_sources(200)))
  separation = separated(channels)
  index = each(0..3)
  source = separation.sources[index]
  for at, cleaned in separation.without([index]) {
    expect correlation(cleaned, source.signal).abs() < 1e-12

    restored = List.filled_by(200, time => cleaned[time] + source.weights[at] * source.signal[time])
    expect are_near(restored, channels[at], 1e-12)
  }
}

test "leaving every source out leaves the means" {
  expect separated([[1.0, 3.0], [5.0, 5.0]]).without([0]) == [[2.0, 2.0], [5.0, 5.0]]
  expect separated([[5.0, 5.0]]).without([]) == [[5.0, 5.0]]
}

test "a source that doesn't exist can't be left out" {
  index = each(-1, 1)
  expect separated([[1.0, 3.0]]).without([0, index]) fails NoSuchSource { index }
}

test "bad input is refused with its place" {
  expect separated([]) fails :no_samples
  expect separated([[], []]) fails :no_samples
  expect separated([[], [1.0]]) fails :uneven_channel(1)
  expect separated([[1.0, 2.0], [1.0, 2.0], [1.0]]) fails :uneven_channel(2)
  expect separated([[1.0, 2.0]], Options { required_restarts: 11 }) fails :too_few_restarts

  bad = each(F64.nan(), F64.infinity(), -F64.infinity(), 1.1e300)
  expect separated([[1.0, 2.0, 3.0], [1.0, 2.0, bad]]) fails :bad_sample(1, 2)
}

test "a refusal says what's wrong" {
  expect "{InputError.no_samples}" == "there are no samples to separate"
  expect "{InputError.uneven_channel(2)}" == "channel 2 isn't as long as channel 0"
  expect "{InputError.bad_sample(1, 2)}" == "sample 2 of channel 1 isn't a number within ±1e+300"
  expect "{NoSuchSource { index: 3 }}" == "there's no source 3"
  expect "{InputError.too_few_restarts}" == "required_restarts is more than restarts"
  expect "{InputError.backward_stretch(1)}" == "skipped stretch 1 ends before it starts"
  expect "{InputError.stretch_outside(2)}" == "skipped stretch 2 reaches outside the recording"
  expect "{InputError.all_skipped}" == "every sample is skipped, so there's nothing to learn from"
  expect "{InputError.all_glitches}"
    == "every moment is a glitch or is skipped, so there's nothing to learn from"
  expect "{InputError.wrong_channel_count(3)}" == "the fit needs exactly 3 channels"
  expect "{InputError.too_far(4)}"
    == "sample 4 is so far from the learned ones that it could overflow"
}
