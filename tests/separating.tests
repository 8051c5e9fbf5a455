// Helpers that call the package and look at its answers, which several files of tests share.

import random
import unmix { Options, Separation }
import ../src/helpers { Rows, has_signal, heard_anyhow }

pub fn separated(channels: Rows, options: Options = Options {}, seed: Int = 1) -> Separation {
  var rng = random.new(seed)
  unmix.separate(channels, edit rng, options)
}

pub fn signals_of(separation: Separation) -> Rows {
  separation.sources.map(source => source.signal)
}

pub fn reliable_signals(separation: Separation) -> Rows {
  separation.sources.filter(source => source.is_reliable).map(source => source.signal)
}

// Each machine has a reliable source that correlates this closely with it, apart from sign.
pub fn check_recovered(machines: Rows, separation: Separation, closely: F64) {
  expect machines.all(machine => has_signal(reliable_signals(separation), machine, closely))
}

// Random sensors hear the machines, and every source has to be reliable and clear of chance.
pub fn check_with_any_sensors(machines: Rows, edit rng: random.Rng) {
  channels = heard_anyhow(machines, edit rng)
  separation = unmix.separate(channels, edit rng)
  check_recovered(machines, separation, closely: 0.98)
  for source in separation.sources {
    expect source.is_reliable and source.non_gaussianity() > 2.0 * F64(machines.size).sqrt()
  }
}
