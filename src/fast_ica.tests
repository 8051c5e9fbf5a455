import ./helpers {
  Rows, are_perpendicular, bell_shaped, dot, has_signal, mix, sine_saw_and_knocks, switches,
}
import ./mixtures { settled_signals, untimed_restart, white_mixture }
import ./whitening

// The update as the textbook gives it for any g, a sample at a time.
fn plain_update(
  white: Rows,
  direction: [F64],
  g: fn(F64) -> F64,
  slope: fn(F64) -> F64,
) -> List<F64> {
  var next = List.filled(direction.size, 0.0)
  for at in 0..white[0].size {
    sample = white.map(signal => signal[at])
    y = dot(direction, sample)
    for i, z in sample { next[i] += z * g(y) - direction[i] * slope(y) }
  }

  next
}

fn tanh_slope(y: F64) -> F64 { 1.0 / y.cosh().powi(2) }

fn resting_g(y: F64) -> F64 { y.tanh().powi(3) + resting_tanh * y.tanh() }
fn resting_slope(y: F64) -> F64 { (3.0 * y.tanh().powi(2) + resting_tanh) * tanh_slope(y) }

test "a full step blends the textbook's updates, each by how far it is from a bell's" {
  var rng = random.new(1)
  size = each(5, block_size - 1, block_size, 2 * block_size + 1)
  white = white_mixture(sine_saw_and_knocks(edit rng, size), edit rng)
  start = random_start(3, edit rng)
  for at, next in moved(white, start, 1.0) {
    even = plain_update(white, start[at], y => y.tanh(), y => tanh_slope(y))
      .map(factor => factor / tanh_deviation)
    odd = plain_update(white, start[at], y => y.tanh().powi(2), y => 2.0 * y.tanh() * tanh_slope(y))
      .map(factor => factor / 3.0 / tanh_squared_deviation)
    resting = plain_update(white, start[at], y => resting_g(y), y => resting_slope(y))
      .map(factor => factor / 3.0 / resting_g_deviation)
    parts = [dot(even, start[at]), dot(odd, start[at]), max(dot(resting, start[at]), 0.0)]
    shares = parts.map(part => part / dot(parts, parts).sqrt())
    expect helpers.are_near(next, mix([shares], [even, odd, resting])[0], 1e-9)
  }
}

// Returns the mean of f over a bell, by summing over its density.
fn bell_mean(f: fn(F64) -> F64) -> F64 {
  points = List.filled_by(2001, at => F64(at - 1000) / 100.0)
  points.map(x => f(x) * (-x * x / 2.0).exp()).sum() / math.tau.sqrt() / 100.0
}

test "the deviations of tanh and its square are a bell's" {
  (square, along) = (bell_mean(x => x.tanh().powi(2)), bell_mean(x => x * x.tanh()))
  expect tanh_deviation.is_near((square - along * along).sqrt(), 1e-12)
  expect tanh_squared_deviation.is_near(
    bell_mean(x => (x.tanh().powi(2) - square).powi(2)).sqrt(),
    1e-12,
  )
}

// Returns the covariance of f and g over a bell, less the part that whitening fixes.
fn bell_covariance(f: fn(F64) -> F64, g: fn(F64) -> F64) -> F64 {
  bell_mean(x => f(x) * g(x))
    - bell_mean(x => f(x)) * bell_mean(x => g(x))
    - bell_mean(x => f(x) * x) * bell_mean(x => g(x) * x)
    - bell_mean(x => f(x) * (x * x - 1.0)) * bell_mean(x => g(x) * (x * x - 1.0)) / 2.0
}

fn resting_contrast(y: F64) -> F64 {
  bell_tanh_squared + tanh_squared_per_log_cosh * (y.cosh().ln() - bell_log_cosh) - y.tanh().powi(2)
}

test "on a bell, the resting contrast has its deviation, and is uncorrelated with the even one" {
  expect bell_mean(x => resting_contrast(x)).is_near(0.0, 1e-12)
  expect bell_covariance(x => resting_contrast(x), x => x.cosh().ln()).is_near(0.0, 1e-12)
  expect bell_covariance(x => resting_contrast(x), x => resting_contrast(x))
    .sqrt()
    .is_near(resting_deviation, 1e-12)

  expect bell_covariance(x => resting_g(x), x => x.tanh()).is_near(0.0, 1e-12)
  expect bell_covariance(x => resting_g(x), x => resting_g(x))
    .sqrt()
    .is_near(resting_g_deviation, 1e-12)
}

test "both flat and peaked sources are found" {
  var rng = random.new(each(0..10))
  sources = sine_saw_and_knocks(edit rng, 1000)
  white = white_mixture(sources, edit rng)
  outputs = untimed_restart(white, random_start(3, edit rng), 200)
  expect are_perpendicular(outputs.map(output => output.direction), 1.0)
  expect sources.all(source => has_signal(settled_signals(outputs, white), source, 0.99))
}

test "sources settle even among many channels of noise" {
  var rng = random.new(each(0..2))
  sources = sine_saw_and_knocks(edit rng, 1000)
  white = white_mixture(sources + bell_shaped(edit rng, 7, 1000), edit rng)
  outputs = untimed_restart(white, random_start(10, edit rng), 200)
  expect are_perpendicular(outputs.map(output => output.direction), 1.0)
  expect sources.all(source => has_signal(settled_signals(outputs, white), source, 0.97))
}

test "an output that's stopped while it still turns hasn't settled" {
  var rng = random.new(3)
  white = white_mixture(sine_saw_and_knocks(edit rng, 1000), edit rng)
  expect untimed_restart(white, random_start(3, edit rng), 1).all(output => not output.is_settled)
}

test "one iteration takes one full step" {
  var rng = random.new(3)
  white = white_mixture(sine_saw_and_knocks(edit rng, 200), edit rng)
  start = random_start(3, edit rng)
  expect iterate(white, start, 1).map(output => output.direction)
    == matrix.nearest_rotation(moved(white, start, 1.0))
}

test "an output has settled if it turned no more than 0.01 radians, whatever the others did" {
  // One step takes these back to the switches, so the last two turn by about this angle.
  angle = each(0.0099, 0.0101)
  start: Rows = [[1.0, 0.0, 0.0], [0.0, angle.cos(), angle.sin()], [0.0, -angle.sin(), angle.cos()]]
  expect iterate(switches(3), start, 1).map(output => output.is_settled)
    == [true, angle < 0.01, angle < 0.01]
}

test "a shortened step doesn't make an output look settled" (seed: u16) {
  var rng = random.new(seed)
  white = white_mixture(sine_saw_and_knocks(edit rng, 100), edit rng)
  start = random_start(3, edit rng)

  // Of two iterations, the second takes a quarter of a step.
  before = iterate(white, start, 1)
  for at, output in iterate(white, start, 2) {
    turn = 4.0 * min(dot(output.direction, before[at].direction), 1.0).acos()
    if not turn.is_near(0.01, 1e-6) { expect output.is_settled == (turn < 0.01) }
  }
}

test "outputs that collapse into one another haven't settled" {
  expect untimed_restart(switches(2), [[1.0, 0.0], [1.0, 0.0]], 200)
    .all(output => not output.is_settled)
}

test "a restart on clear sources goes on until a further step would change nothing" {
  var rng = random.new(each(0..10))
  white = white_mixture(sine_saw_and_knocks(edit rng, 300), edit rng)
  found = untimed_restart(white, random_start(3, edit rng), 200).map(output => output.direction)
  expect matrix.nearest_rotation(moved(white, found, 1.0)) is some(next)
    and helpers.rows_are_near(next, found, 1e-9)
}

// For evenly spread directions in three dimensions, a cosine's fourth power has a mean of 1/5.
test "the random starts favor no orientation" {
  var rng = random.new(8)
  directions = List.filled_by(1000, _ => random_start(3, edit rng)).flat_map(start => start)
  axis = each([1.0, 0.0, 0.0], [0.0, 0.6, -0.8], [F64(1.0 / 3.0).sqrt(); 3])
  expect helpers.mean(directions.map(direction => dot(direction, axis).powi(4))).is_near(0.2, 0.01)
}

expect untimed_restart([], [], 200).is_empty()
expect log_cosh(-0.7).is_near(F64(0.7).cosh().ln(), 1e-15)
expect log_cosh(1000.0).is_near(999.306852819, 1e-9)

// The even contrast adds 1, and the odd one, at a third of the weight, a ninth. So would the
// resting one, but it only counts half of the time.
test "the non-Gaussianity of bell-shaped noise has a mean square of 7/6" {
  var rng = random.new(4)
  squares = List.filled_by(1000, _ => {
    white = whitening.whiten(bell_shaped(edit rng, 1, 400), 1e-6).signals[0]
    non_gaussianity(white).powi(2)
  })

  expect helpers.mean(squares).is_near(7.0 / 6.0, 0.15)
}

test "being lopsided and resting each count for a third in the non-Gaussianity" {
  // The first is lopsided and rests a little, the second rests, and the third is far from resting.
  shape =
    each<List<F64>>([2.0, -0.5, -0.5, -0.5, -0.5], [2.0, -2.0] + List.filled(6, 0.0), [1.0, -1.0])
  sign = each(1.0, -1.0)
  signal = shape.map(y => sign * y)
  even = (helpers.mean(signal.map(y => y.cosh().ln())) - bell_log_cosh) / log_cosh_deviation
  odd = helpers.mean(signal.map(y => y.tanh())) / tanh_deviation
  resting = max(helpers.mean(signal.map(y => resting_contrast(y))), 0.0) / resting_deviation
  square = even * even + odd * odd / 9.0 + resting * resting / 9.0
  expect non_gaussianity(signal).is_near((F64(signal.size) * square).sqrt(), 1e-12)
}
