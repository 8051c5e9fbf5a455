// Checks from outside the package that the recording decides the order and signs of the sources,
// and the seed doesn't, even where their strengths and weights tie.

import random
import unmix { Options }
import ../src/helpers { Rows, dot, mix, rows_are_near }

fn signals_of(channels: Rows, seed: Int) -> Rows {
  var rng = random.new(seed)
  unmix.separate(channels, edit rng, Options { restarts: 3 }).sources.map(source => source.signal)
}

fn check_seeds_agree(channels: Rows) {
  first = signals_of(channels, 0)
  for seed in 1..4 {
    expect rows_are_near(signals_of(channels, seed), first, 1e-4)
  }
}

test "any two sources with small whole weights of one length keep their order and signs" {
  switches: Rows = [[1.0, -1.0, 1.0, -1.0], [1.0, 1.0, -1.0, -1.0]]

  // These are all the weights from -3 to 3 in three channels, up to their sign.
  all = List.filled_by(171, n => [n % 7, n / 7 % 7, n / 49].map(digit => F64(digit - 3)))
  for at, a in all {
    for b in all[..at].filter(b => dot(b, b) == dot(a, a)) {
      check_seeds_agree(mix(List.filled_by(3, channel => [a[channel], b[channel]]), switches))
    }
  }
}

// The two sources swap parts halfway through, so they're exactly as strong, but the iterations
// only creep up on them.
test "two like machines between two like sensors keep their order and signs" (seed: u32) {
  var rng = random.new(seed)
  a = List.filled_by(100, _ => rng.normal().powi(3))
  b = List.filled_by(100, _ => rng.normal().powi(3))
  (near, far) = (rng.normal(), rng.normal())
  check_seeds_agree(mix([[near, far], [far, near]], [a + b, b + a]))
}
