// Checks from outside the package what a fit does with new samples.

import random
import unmix
import ../src/helpers {
  Rows, are_near, bell_shaped, correlation, distance, mean, mix, rows_are_near, switches,
}
import ./separating { separated, signals_of }
import ./workshop { first_recording, heard, later_machines, machines }

test "a fit holds what its separation learned, and gives it the same samples again" {
  separation = separated(first_recording())
  fit = separation.fit()
  expect fit.independent_channels == 3 and fit.means == separation.means and fit.sources.size == 3
  for at, learned in fit.sources {
    source = separation.sources[at]
    expect learned.weights == source.weights and learned.strength() == source.strength()
    expect learned.matches == source.matches and learned.stability() == source.stability()
    expect learned.non_gaussianity() == source.non_gaussianity()
    expect learned.recurrences == 10 and learned.is_reliable and not learned.is_noise_like
  }

  again = fit.apply(first_recording())
  expect again.sources == separation.sources and again.without([1]) == separation.without([1])
}

test "a machine that's three times as loud keeps its number, and swings three times as far" {
  fit = separated(first_recording()).fit()
  truth = later_machines()
  expect correlation(separated(heard(truth)).sources[0].signal, truth[2]).abs() >= 0.99

  later = fit.apply(heard(truth))
  expect later.fit() == fit and later.sample_count == 4000
  for at, source in later.sources { expect correlation(source.signal, truth[at]) >= 0.99 }

  pump = later.sources[2].signal
  expect mean(pump).is_near(1.28, 0.05)
  expect distance(pump, List.filled(4000, mean(pump))).is_near(2.99, 0.05)
  expect rows_are_near(later.without([0]), heard(machines(8000, 12_000, [0.0, 1.0, 3.0])), 0.05)
  expect rows_are_near(later.without([]), heard(truth), 1e-12)
}

test "a channel that was flat has no effect, and is rebuilt as its mean" {
  fit = separated([[1.0, 3.0, 1.0, 3.0], [7.0, 7.0, 7.0, 7.0]]).fit()
  later = fit.apply([[2.0, 5.0, -1.0], [7.0, 9.0, 7.0]])
  expect signals_of(later) == [[0.0, 3.0, -3.0]]
  expect later.without([]) == [[2.0, 5.0, -1.0], [7.0, 7.0, 7.0]]
  expect later.without([0]) == [[2.0, 2.0, 2.0], [7.0, 7.0, 7.0]]
  expect are_near(later.discarded, [0.0, 1.1547], 1e-4)
  expect later.without([1]) fails unmix.NoSuchSource { index: 1 }
}

test "a channel that was flat may hold any sample, whatever its level was" {
  (level, sample) = (each(0.0, 5e-324, 0.1, -1e300), each(1e-300, 1e300))
  fit = separated([[level; 6], [1.0, 3.0, 1.0, 3.0, 1.0, 3.0]]).fit()
  later = fit.apply([[sample], [5.0]])
  expect signals_of(later) == [[3.0]] and later.without([]) == [[level], [5.0]]
  expect later.discarded == [(sample - level).abs(), 0.0]
}

fn pair_and_sum() -> Rows {
  pair = mix([[0.5, 3.0], [0.8, -2.0]], machines(0, 2000)[..2])
  pair + mix([[1.0, 1.0]], pair)
}

test "a fit lists the channels that it reads, also after saving, however few sources it keeps" {
  fit = separated(pair_and_sum(), unmix.Options { max_sources: each(1, 2) }).fit()
  expect fit.channels_read() == [0, 2]
  expect unmix.Fit.from_bytes(fit.to_bytes()).channels_read() == [0, 2]
}

test "a fit lists a late channel among many copies, also after saving" {
  truth = machines(0, 8000)
  sensors: Rows = List.filled_by(12, at => if at == 9 { [0.0, 1.0] } else { [F64(at + 1), 0.0] })
  fit = separated(mix(sensors, truth[..2])).fit()
  used = each(fit, unmix.Fit.from_bytes(fit.to_bytes()))
  expect used.sources.size == 2 and used.channels_read() == [0, 9]
}

test "a fit reads no flat or copied channel" {
  expect separated([[1.0, 3.0, 1.0, 3.0], [7.0; 4], [2.0, 6.0, 2.0, 6.0]]).fit().channels_read()
    == [0]
  expect separated([[7.0; 4]]).fit().channels_read() == []
  expect separated(first_recording()).fit().channels_read() == [0, 1, 2]
}

test "a channel that isn't listed may stop, and only its own discarded part shows it" {
  var channels = pair_and_sum()
  separation = separated(channels)
  channels[1].fill(0.0)
  later = separation.fit().apply(channels)
  expect signals_of(later) == signals_of(separation)
  expect later.discarded[1].is_near(1.315, 0.001)
  expect later.discarded[0] < 1e-12 and later.discarded[2] < 1e-12
}

// README.md warns of this.
test "a fault in a listed channel reaches the signals, and shows in another channel" {
  var channels = pair_and_sum()
  separation = separated(channels)
  channels[2].fill(0.0)
  later = separation.fit().apply(channels)
  expect signals_of(later) != signals_of(separation)
  expect later.discarded[1] > 1.0 and distance(later.without([])[1], channels[1]) > 1.0
}

type Few = Int where 1 <= it <= 5

test "a channel changes the signals just if it's listed" (
  seed: u32,
  sources: Few,
  sensors: Few,
  max_sources: Few?,
) {
  var rng = random.new(seed)
  channels = mix(bell_shaped(edit rng, sensors, sources), bell_shaped(edit rng, sources, 20))
  fit = separated(channels, unmix.Options { restarts: 1, max_iterations: 5, max_sources }).fit()
  expect fit.channels_read().size == min(sources, sensors) and fit.channels_read().is_sorted()

  before = fit.apply(channels)
  for channel in 0..sensors {
    var changed = copy channels
    changed[channel].fill([0.0, 1e9, -1e200][rng.below(3)])
    after = fit.apply(changed)
    expect (signals_of(after) != signals_of(before)) == fit.channels_read().has(channel)
    if fit.channels_read().has(channel) { continue }

    expect after.without([]) == before.without([])
    for at, missing in after.discarded {
      expect (missing != before.discarded[at]) == (at == channel)
    }
  }
}

test "a fit with no sources retains only its means" {
  later = separated([[2.0], [0.0]]).fit().apply([[5.0, -1.0], [0.0, 0.0]])
  expect later.sources.is_empty() and later.discarded == [3.0, 0.0]
  expect later.without([]) == [[2.0, 2.0], [0.0, 0.0]]
}

test "a machine that has started since shows in what wasn't retained" {
  fit = separated(heard(machines(0, 8000, [1.0, 1.0, 0.0]))).fit()
  expect fit.sources.size == 2
  quiet = fit.apply(heard(machines(8000, 12_000, [1.0, 1.0, 0.0])))
  expect quiet.discarded.all(missing => missing < 1e-9)

  started = fit.apply(heard(machines(8000, 12_000)))
  expect started.sources.size == 2 and started.discarded.any(missing => missing > 0.3)
}

test "blocks of any size give the same samples, to the last digit, also after saving" {
  fit = separated(first_recording()).fit()
  used = each(fit, unmix.Fit.from_bytes(fit.to_bytes()))
  channels = heard(later_machines())
  var joined: Rows = List.filled(6, List<F64>()), start = 0
  for size in [1, 7, 512, 3480] {
    block = used.apply(channels.map(samples => copy samples[start..start + size]))
    for at, samples in signals_of(block) + block.without([0]) { joined[at].extend(samples) }
    start += size
  }

  whole = fit.apply(channels)
  expect used == fit
  expect joined == signals_of(whole) + whole.without([0])
}

test "bad new samples are refused with a reason" {
  fit = separated(first_recording()).fit()
  expect fit.apply([]) fails :wrong_channel_count(3)
  expect fit.apply([[1.0], [1.0]]) fails :wrong_channel_count(3)
  expect fit.apply([[1.0], [1.0], [1.0], [1.0]]) fails :wrong_channel_count(3)
  expect fit.apply([[1.0], [1.0], [1.0, 2.0]]) fails :uneven_channel(2)
  expect fit.apply([[], [], []]) fails :no_samples
  for bad in [F64.nan(), F64.infinity(), -1.1e300] {
    expect fit.apply([[1.0, 2.0], [1.0, 2.0], [1.0, bad]]) fails :bad_sample(2, 1)
  }
}

test "a sample whose signal could overflow is refused" {
  fit = separated([[1e-300, 3e-300, 1e-300, 3e-300]]).fit()
  expect rows_are_near(signals_of(fit.apply([[5e-300]])), [[3.0]], 1e-12)
  expect fit.apply([[1e300]]) fails :too_far(0)

  // The limit is a signal of 1e307.
  expect fit.apply([[0.99e7, -0.99e7]]).without([]) is [[high, _]] and high.is_near(0.99e7, 1e-6)
  expect fit.apply([[0.0, each(1.01e7, -1.01e7)]]) fails :too_far(1)
}

fn tiny_switches() -> Rows { mix([[2e-300, 0.0], [0.0, 1e-300]], switches(2)) }

test "the limit is on the sum of a moment's signals, whatever their signs" {
  fit = separated(tiny_switches()).fit()
  expect fit.apply([[0.98e7], [-0.49e7]]) succeeds
  expect fit.apply([[1.02e7], [-0.51e7]]) fails :too_far(0)
}

test "a component that max_sources drops is refused only if it overflows" {
  fit = separated(tiny_switches(), unmix.Options { max_sources: 1 }).fit()
  expect fit.apply([[0.0], [1e8]]).discarded == [0.0, 1e8]
  expect fit.apply([[0.0], [1e9]]) fails :too_far(0)
}

// The channels were almost copies, so a difference between them is a huge amount of both sources.
test "a sample whose signals are finite is refused if a rebuilt channel could overflow" {
  channels = mix([[1e299, 1e299], [1e299, 1.00000001e299]], switches(2))
  fit = separated(channels, unmix.Options { noise_floor: 1e-9 }).fit()
  expect fit.apply([[0.0, 1e300], [0.0, -1e300]]) fails :too_far(1)
  expect fit.apply([[1e298], [-1e298]]).without([0]).all(samples => samples[0].is_finite())
}
