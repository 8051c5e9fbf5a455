// Checks from outside the package how bell-shaped noise is told from real sources, and rated.

import random
import unmix { Options, Source }
import ../src/helpers { Rows, bell_shaped, has_signal, mix, rows_are_near }
import ./workshop

const length = 8000

fn Source.is_one_of(self, signals: Rows) -> Bool { has_signal(signals, @signal, 0.98) }

test "of eight noisy sensors that hear three machines, five sources are noise" {
  set_time_limit(120s)
  var rng = random.new(each(1, 2))
  machines = workshop.machines(0, length)
  channels = mix(bell_shaped(edit rng, 8, 3), machines)
    .map(channel => channel.map(sample => sample + 0.05 * rng.normal()))
  separation = unmix.separate(channels, edit rng)
  expect separation.sources.size == 8
  expect separation.sources.count(source => source.is_one_of(machines)) == 3
  for source in separation.sources {
    expect source.is_noise_like == not source.is_one_of(machines)
    expect source.is_reliable == source.is_one_of(machines)
  }

  expect rows_are_near(separation.without([]), channels, 1e-12)
}

test "the rush of a fan beside two machines is noise-like and reliable" {
  var rng = random.new(each(1..4))
  fan = bell_shaped(edit rng, 1, length)
  truth = workshop.machines(0, length)[..2] + fan
  channels = workshop.heard(truth)
  sources = unmix.separate(channels, edit rng).sources
  expect sources.size == 3
  for source in sources {
    expect source.is_one_of(truth) and source.is_reliable
    expect source.is_noise_like == source.is_one_of(fan)
  }
}

test "two fans beside a machine aren't reliable, even if they recur every time" {
  var rng = random.new(1)
  machine = workshop.machines(0, length)[..1]
  channels = mix(bell_shaped(edit rng, 3, 3), machine + bell_shaped(edit rng, 2, length))
  sources = unmix.separate(channels, edit rng).sources
  expect sources.size == 3 and sources.all(source => source.recurrences == 10)
  for source in sources { expect source.is_reliable == source.is_one_of(machine) }
}

test "one channel of noise is noise-like, and reliable if it recurs" {
  var rng = random.new(each(1..4))
  restarts = each(1, 10)
  sources = unmix.separate(bell_shaped(edit rng, 1, length), edit rng, Options { restarts }).sources
  expect sources.size == 1 and sources[0].is_noise_like
  expect sources[0].is_reliable == (restarts == 10)
}

// Each switch is as often on as off, and they're exactly independent. One scores 0.744 times the
// square root of its length, so it passes the cutoffs of 4, 4.83 and 5.46 at 29, 43 and 54 samples.
test "the cutoff goes by the number of sources, and a short recording may not pass it" {
  (count, size) = (each(1, 2, 3), 8 * each(1..=7))
  channels =
    List.filled_by(3, bit => List.filled_by(size, at => F64((3 - bit) * ((at >> bit) & 1))))
  var rng = random.new(1)
  sources = unmix.separate(channels, edit rng, Options { max_sources: count }).sources
  expect sources.size == count
  expect sources.all(source => source.is_noise_like == (size < [29, 43, 54][count - 1]))
}
