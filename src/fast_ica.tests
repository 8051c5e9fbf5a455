import ./helpers { Rows, are_perpendicular, bell_shaped, dot, has_signal, machines, mix }
import ./whitening

fn white_mixture(sources: Rows, edit rng: random.Rng) -> Rows {
  whitening.whiten(mix(bell_shaped(edit rng, sources.size, sources.size), sources), 1e-9).signals
}

fn settled_signals(outputs: [Output], white: Rows) -> Rows {
  mix(outputs.filter(output => output.is_settled).map(output => output.direction), white)
}

// The update as the textbook gives it, a sample at a time.
fn plain_update(white: Rows, direction: [F64]) -> List<F64> {
  var next = List.filled(direction.size, 0.0)
  for at in 0..white[0].size {
    sample = white.map(signal => signal[at])
    y = dot(direction, sample)
    for i, z in sample { next[i] += z * y.tanh() - direction[i] / y.cosh().powi(2) }
  }

  next
}

test "a full step is the textbook's update, up to its sign" {
  var rng = random.new(1)
  size = each(5, block_size - 1, block_size, 2 * block_size + 1)
  white = white_mixture(machines(edit rng, size), edit rng)
  start = random_start(3, edit rng)
  for at, next in moved(white, start, 1.0) {
    plain = plain_update(white, start[at])
    sign = dot(plain, start[at]).sign()
    expect helpers.are_near(next, plain.map(factor => sign * factor), 1e-9)
  }
}

test "both flat and peaked sources are found" {
  var rng = random.new(each(0..10))
  sources = machines(edit rng, 1000)
  white = white_mixture(sources, edit rng)
  outputs = run(white, random_start(3, edit rng), 200)
  expect are_perpendicular(outputs.map(output => output.direction), 1.0)
  expect sources.all(source => has_signal(settled_signals(outputs, white), source, 0.99))
}

test "sources settle even among many channels of noise" {
  var rng = random.new(each(0..2))
  sources = machines(edit rng, 1000)
  white = white_mixture(sources + bell_shaped(edit rng, 7, 1000), edit rng)
  outputs = run(white, random_start(10, edit rng), 200)
  expect are_perpendicular(outputs.map(output => output.direction), 1.0)
  expect sources.all(source => has_signal(settled_signals(outputs, white), source, 0.97))
}

test "a restart escapes from the sum and difference of two machines that switch on and off" {
  var rng = random.new(6)
  sources =
    [10, 13].map(period => List.filled_by(1300, at => if at % period < 3 { 1.0 } else { 0.0 }))
  white = whitening.whiten(sources, 1e-6).signals
  half = F64(0.5).sqrt()
  start: Rows = [[half, half], [half, -half]]
  trapped = settled_signals(iterate(white, start, 200), white)
  expect trapped.size == 2 and not has_signal(trapped, sources[0], 0.9)

  escaped = settled_signals(run(white, start, 200), white)
  expect sources.all(source => has_signal(escaped, source, 0.999))
}

test "an output that's stopped while it still turns hasn't settled" {
  var rng = random.new(3)
  white = white_mixture(machines(edit rng, 1000), edit rng)
  expect run(white, random_start(3, edit rng), 1).all(output => not output.is_settled)
}

expect run([], [], 200).is_empty()
expect log_cosh(-0.7).is_near(F64(0.7).cosh().ln(), 1e-15)
expect log_cosh(1000.0).is_near(999.306852819, 1e-9)

test "the non-Gaussianity of bell-shaped noise has a mean square of 1" {
  var rng = random.new(4)
  squares = List.filled_by(1000, _ => {
    white = whitening.whiten(bell_shaped(edit rng, 1, 400), 1e-6).signals[0]
    non_gaussianity(white).powi(2)
  })

  expect helpers.mean(squares).is_near(1.0, 0.15)
}
