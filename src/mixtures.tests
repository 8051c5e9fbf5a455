// Helpers that the tests of FastICA and of its escape by entropy share.

import random
import ./entropy_escape
import ./fast_ica { Output }
import ./helpers { Rows, bell_shaped, mix }
import ./whitening

pub fn white_mixture(sources: Rows, edit rng: random.Rng) -> Rows {
  whitening.whiten(mix(bell_shaped(edit rng, sources.size, sources.size), sources), 1e-9).signals
}

pub fn settled_signals(outputs: [Output], white: Rows) -> Rows {
  mix(outputs.filter(output => output.is_settled).map(output => output.direction), white)
}

// It's a restart without the escape by timing, which could make up for a fault in the rest.
pub fn untimed_restart(white: Rows, start: Rows, max_iterations: Int) -> List<Output> {
  entropy_escape.unblend(fast_ica.iterate(white, start, max_iterations), white, max_iterations)
}
