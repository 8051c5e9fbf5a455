import random
import ./fast_ica { iterate, random_start }
import ./helpers {
  Rows, are_perpendicular, bell_shaped, has_signal, mix, sine_saw_and_knocks, switches,
}
import ./mixtures { settled_signals, untimed_restart, white_mixture }
import ./whitening

test "a restart escapes from the sum and difference of two machines that switch on and off" {
  var rng = random.new(6)
  sources =
    [10, 13].map(period => List.filled_by(1300, at => if at % period < 5 { 1.0 } else { 0.0 }))
  white = whitening.whiten(sources, 1e-6).signals
  half = F64(0.5).sqrt()
  start: Rows = [[half, half], [half, -half]]
  trapped = settled_signals(iterate(white, start, 200), white)
  expect trapped.size == 2 and not has_signal(trapped, sources[0], 0.9)

  escaped = settled_signals(untimed_restart(white, start, 200), white)
  expect sources.all(source => has_signal(escaped, source, 0.999))
}

test "even blends are split wherever they are, but only if both have settled" {
  half = F64(0.5).sqrt()
  blends: Rows = [
    [half, half, 0.0, 0.0],
    [0.0, 0.0, half, half],
    [half, -half, 0.0, 0.0],
    [0.0, 0.0, half, -half],
  ]

  white = switches(4)
  settled = blends.map(direction => Output { direction, is_settled: true })
  expect better_start(white, settled) is some(split)
    and white.all(source => has_signal(mix(split, white), source, 0.9999))

  wandering = List.filled_by(4, at => Output { direction: blends[at], is_settled: at < 2 })
  expect better_start(white, wandering) is none
}

test "any blends of three sources are turned toward them" (seed: u16) {
  var rng = random.new(seed)
  outputs = random_start(3, edit rng).map(direction => Output { direction, is_settled: true })
  white = whitening.whiten(sine_saw_and_knocks(edit rng, 1000), 1e-6).signals
  split = better_start(white, outputs) else outputs.map(output => output.direction)
  expect white.all(source => has_signal(mix(split, white), source, 0.9))
}

test "noise isn't split" {
  var rng = random.new(each(0..10))
  white = white_mixture(bell_shaped(edit rng, 4, 2000), edit rng)
  outputs = random_start(4, edit rng).map(direction => Output { direction, is_settled: true })
  expect better_start(white, outputs) is none
}

fn total_entropy(signals: Rows) -> F64 { signals.map(each => entropy.estimate(each)).sum() }

// Of all signals with one variance, bell-shaped noise has the most entropy.
test "splitting only ever makes the outputs less like noise" (seed: u16) {
  var rng = random.new(seed)
  white = white_mixture(sine_saw_and_knocks(edit rng, 100), edit rng)
  start = random_start(3, edit rng)
  outputs = start.map(direction => Output { direction, is_settled: true })
  split = better_start(white, outputs) else return
  expect total_entropy(mix(split, white)) < total_entropy(mix(start, white))
  expect are_perpendicular(split, 1.0)
}
