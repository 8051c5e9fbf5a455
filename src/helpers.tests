// Helpers that the tests share. They're written out plainly, and call none of the package's code.

import random

pub type Rows = List<List<F64>>

pub fn dot(a: [F64], b: [F64]) -> F64 {
  var total = 0.0
  for at, value in a { total += value * b[at] }
  total
}

pub fn are_near(a: [F64], b: [F64], tolerance: F64) -> Bool {
  a.size == b.size and every at in 0..a.size { a[at].is_near(b[at], tolerance) }
}

pub fn rows_are_near(a: Rows, b: Rows, tolerance: F64) -> Bool {
  a.size == b.size and every at in 0..a.size { are_near(a[at], b[at], tolerance) }
}

// Whether each row times itself is `square`, and times any other row is 0.
pub fn are_perpendicular(rows: Rows, square: F64) -> Bool {
  for i, a in rows {
    for j, b in rows {
      if not (dot(a, b) / square).is_near(if i == j { 1.0 } else { 0.0 }, 1e-12) { return false }
    }
  }

  true
}

pub fn bell_shaped(edit rng: random.Rng, rows: Size, columns: Size) -> Rows {
  List.filled_by(rows, _ => List.filled_by(columns, _ => rng.normal()))
}

// Returns a channel for each sensor, which is a row with a weight for each signal.
pub fn mix(sensors: Rows, signals: Rows) -> Rows {
  sensors.map(weights => {
    List.filled_by(signals[0].size, at => dot(weights, signals.map(signal => signal[at])))
  })
}

// Returns what random sensors hear, with one more of them than there are signals.
pub fn heard_anyhow(signals: Rows, edit rng: random.Rng) -> Rows {
  mix(bell_shaped(edit rng, signals.size + 1, signals.size), signals)
}

pub const two_sensors: Rows = [[1.0, 0.6], [0.4, 1.0]]

pub fn scaled(rows: Rows, factor: F64) -> Rows { rows.map(row => row.map(value => factor * value)) }

// The matrix that turns two signals by this angle.
pub fn turning(angle: F64) -> Rows { [[angle.cos(), -angle.sin()], [angle.sin(), angle.cos()]] }

pub fn mean(samples: [F64]) -> F64 { samples.sum() / F64(samples.size) }

// Whether the signals are uncorrelated, with mean 0 and variance 1.
pub fn are_white(signals: Rows) -> Bool {
  signals.is_empty()
    or (are_perpendicular(signals, F64(signals[0].size))
      and signals.all(signal => mean(signal).abs() < 1e-12))
}

// The root mean square of the difference between two signals.
pub fn distance(a: [F64], b: [F64]) -> F64 {
  mean(List.filled_by(a.size, at => (a[at] - b[at]).powi(2))).sqrt()
}

pub fn correlation(a: [F64], b: [F64]) -> F64 {
  (a_mean, b_mean) = (mean(a), mean(b))
  (x, y) = (a.map(sample => sample - a_mean), b.map(sample => sample - b_mean))
  dot(x, y) / (dot(x, x) * dot(y, y)).sqrt()
}

// Whether one of the signals is the wanted one, apart from its offset, scale and sign.
pub fn has_signal(signals: Rows, wanted: [F64], min_correlation: F64) -> Bool {
  signals.any(signal => correlation(signal, wanted).abs() >= min_correlation)
}

// The first two are flatter than a bell, and the random knocks are more peaked.
pub fn sine_saw_and_knocks(edit rng: random.Rng, size: Size) -> Rows {
  [
    List.filled_by(size, at => (0.31 * F64(at)).sin()),
    List.filled_by(size, at => F64(at % 37) / 18.0 - 1.0),
    List.filled_by(size, _ => rng.normal().powi(3) / 4.0),
  ]
}

// One fixed recording of those.
pub fn true_sources(size: Size = 1000) -> Rows {
  var rng = random.new(7)
  sine_saw_and_knocks(edit rng, size)
}

// Each row is a sensor that hears true_sources(), whose variances are about 1/2, 1/3 and 1.
pub const mixing: Rows = [[6.0, 2.0, -0.3], [-3.0, 3.0, 0.5], [2.0, -1.0, 0.8]]

// Every combination of on and off comes equally often, so these are exactly independent and white.
pub fn switches(count: Size) -> Rows {
  List.filled_by(count, bit => {
    List.filled_by(1 << count, at => if ((at >> bit) & 1) == 0 { 1.0 } else { -1.0 })
  })
}

expect switches(2) == [[1.0, -1.0, 1.0, -1.0], [1.0, 1.0, -1.0, -1.0]]
