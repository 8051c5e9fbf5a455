// Checks from outside the package that the recording decides the order and signs of the sources,
// and the seed doesn't, even where their strengths and weights tie.

import random
import unmix { Options }
import ../src/helpers { Rows, are_near, correlation, dot, mix, rows_are_near, switches }
import ./separating { separated, signals_of }

fn signals_from_seed(channels: Rows, seed: Int) -> Rows {
  signals_of(separated(channels, Options { restarts: 3 }, seed))
}

fn check_seeds_agree(channels: Rows) {
  first = signals_from_seed(channels, 0)
  for seed in 1..4 {
    expect rows_are_near(signals_from_seed(channels, seed), first, 1e-4)
  }
}

test "any two sources with small whole weights of one length keep their order and signs" {
  // These are all the weights from -3 to 3 in three channels, up to their sign.
  all = List.filled_by(171, n => [n % 7, n / 7 % 7, n / 49].map(digit => F64(digit - 3)))
  for at, a in all {
    for b in all[..at].filter(b => dot(b, b) == dot(a, a)) {
      check_seeds_agree(mix(List.filled_by(3, channel => [a[channel], b[channel]]), switches(2)))
    }
  }
}

// The two sources swap parts halfway through, so they're exactly as strong, but the iterations
// only creep up on them.
fn like_machines(seed: Int) -> Rows {
  var rng = random.new(seed)
  a = List.filled_by(100, _ => rng.normal().powi(3))
  b = List.filled_by(100, _ => rng.normal().powi(3))
  (near, far) = (rng.normal(), rng.normal())
  mix([[near, far], [far, near]], [a + b, b + a])
}

test "two like machines between two like sensors keep their order and signs" {
  channels = like_machines(each(0..200))
  first = signals_from_seed(channels, 0)
  for at, signal in signals_from_seed(channels, each(1..4)) {
    expect correlation(signal, first[at]) > 0.99999999
  }
}

// About one of these short recordings in 300 fits several rotations almost equally well, as the
// second one here does. Seeds then find different sources, which no order could line up.
test "seeds that find the same like machines give them the same order and signs" (seed: u32) {
  channels = like_machines(each<Int>(seed, 1_350_411_263))
  (first, second) = (signals_from_seed(channels, 0), signals_from_seed(channels, each(1..4)))
  either_way = second + second.map(signal => signal.map(sample => -sample))
  if first.all(signal => either_way.any(other => are_near(signal, other, 1e-7))) {
    expect rows_are_near(first, second, 1e-7)
  }
}
