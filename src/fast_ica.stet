// The iterations of symmetric FastICA (Hyvärinen, 1999). They rotate white signals until each
// output is as unlike bell-shaped noise as it can be.
//
// It uses three contrasts (Hyvärinen, 1998). The even one, log cosh y, tells whether a signal is
// flatter or more peaked than a bell, and the odd one, y - tanh y, whether it's lopsided. A machine
// that's on a fifth of the time has a bell's log cosh, so only the odd one can see it.
//
// A vibration that's on about half of the time passes for a bell with both. But it rests at zero,
// so its tanh² y is lower than its log cosh would suggest, and that shortfall is the resting
// contrast. An excess doesn't count, since blends of on/off machines have one.

import math
import random
import ./matrix { Matrix }

// The iterations end early once no output wants to turn further than this, in radians. What's left
// depends on the start, so it has to be far below the millionth within which weights tie.
pub const converged_turn = 1e-9

// An output has settled if it ends up wanting to turn no further than this. It's looser than
// converged_turn, because outputs that hold only noise may wander forever, and nudge the others.
pub const settled_turn = 1e-2

// The iterations are split into this many phases, and each one's steps are half as long as the last
// one's. With full steps throughout, a few channels of noise keep every output from settling.
const phases = 4

// Samples are taken this many at a time, so that they stay in the cache for all of the outputs.
const block_size = 512

// For bell-shaped samples of variance 1, the mean of log cosh, and the standard deviations of three
// functions, less the part that whitening fixes. All come from numerical integration.
const bell_log_cosh = 0.374567207491438
const log_cosh_deviation = 0.0795478911798416
const tanh_deviation = 0.165575741083741
const tanh_squared_deviation = 0.3122879089652

// A bell's mean of tanh², how much of that a change in log cosh explains, and the standard
// deviation of the rest.
const bell_tanh_squared = 0.3942944903978412
const tanh_squared_per_log_cosh = 2.1160810862660178
const resting_deviation = 0.055569971555541074

// The resting contrast's g is tanh³ plus this much tanh, which makes it uncorrelated with the even
// one's on a bell. Then comes its standard deviation.
const resting_tanh = 0.1375661107935851
const resting_g_deviation = 0.08076861050917201

// How much the odd contrast counts beside the even one. Under about 0.2, a blend of two on/off
// machines can outscore them. From about 0.5, so can a lopsided blend of two that run in step.
const odd_weight = 1.0 / 3.0

// How much the resting contrast counts. At 1/4, two vibrations in a short recording sometimes stay
// blended. The more it counts, the more often a restart is trapped at a blend of on/off machines.
const resting_weight = 1.0 / 3.0

// An output's direction has length 1, and holds a factor for each white signal.
pub data Output { direction: List<F64>, is_settled: Bool }

pub fn directions_of(outputs: [Output]) -> Matrix { outputs.map(output => output.direction) }

// Returns perpendicular directions that favor no orientation.
pub fn random_start(size: Size, edit rng: random.Rng) -> Matrix {
  claim result.size == size

  matrix.axes(List.filled_by(size, _ => List.filled_by(size, _ => rng.normal()))).rotation
}

// Returns an output for each of the starting directions. They're still perpendicular.
pub fn iterate(signals: [List<F64>], start: Matrix, max_iterations: Int) -> List<Output> {
  claim result.size == start.size

  var directions = copy start, turns = List.filled(start.size, F64.infinity())
  for iteration in 0..max_iterations {
    phase = (F64(phases) * F64(iteration) / F64(max_iterations)).floor()
    step = (-phase).exp2()

    // If the moved directions collapse into one another, there's no way on from here.
    next = matrix.nearest_rotation(moved(signals, directions, step)) else break
    for at, direction in directions { turns[at] = distance(direction, next[at]) / step }
    directions = next
    if matrix.peak(turns) <= converged_turn { break }
  }

  List.filled_by(directions.size, at => {
    Output { direction: directions[at], is_settled: turns[at] <= settled_turn }
  })
}

// With a step of 1, this is FastICA's update, w = E[z g(w·z)] - E[g'(w·z)] w. Each output's g is
// the blend of the contrasts' derivatives that best tells it from noise (Pham and Garat, 1997),
// which also keeps w pointing the same way. A shorter step scales down the part that's across w.
fn moved(signals: [List<F64>], directions: Matrix, step: F64) -> Matrix {
  claim result.size == directions.size

  var all = Matrix()
  for at, sums in sum_over_samples(signals, directions) {
    direction = directions[at]
    even = sums.even.update(direction, tanh_deviation)
    odd = sums.odd.update(direction, tanh_squared_deviation / odd_weight)
    resting = sums.resting.update(direction, resting_g_deviation / resting_weight)
    updates: List<Update> = if resting.curvature > 0.0 { [even, odd, resting] } else { [even, odd] }
    curvature = matrix.length(updates.map(update => update.curvature))
    var next = direction.map(factor => factor * curvature)
    for update in updates {
      if update.curvature == 0.0 { continue }  // They may all be 0, and 0 / 0 is NaN.
      matrix.add_scaled(edit next, step * update.curvature / curvature, update.across)
    }

    all.push(next)
  }

  all
}

// The sums of z g(w·z) and of g'(w·z) over the samples z, for one direction w.
type Sums { pull: List<F64>, slope: F64 }

// For the even contrast g is tanh, for the odd one it's tanh², and for the resting one it's
// tanh³ + resting_tanh * tanh.
type AllSums { even: Sums, odd: Sums, resting: Sums }

// One contrast's update, as its parts along w and across it.
type Update { curvature: F64, across: List<F64> }

// It's in multiples of a unit, so that the contrasts can be compared.
fn Sums.update(self, direction: [F64], unit: F64) -> Update {
  along = math.dot(@pull, direction)
  var across = copy @pull
  matrix.add_scaled(edit across, -along, direction)
  Update { curvature: (along - @slope) / unit, across: across.map(part => part / unit) }
}

fn sum_over_samples(signals: [List<F64>], directions: Matrix) -> List<AllSums> {
  zero = Sums { pull: List.filled(signals.size, 0.0), slope: 0.0 }
  var all = List.filled(directions.size, AllSums { even: zero, odd: zero, resting: zero })
  sample_count = (signals.first() else return all).size
  var tanh_buffer = List.filled(block_size, 0.0), square_buffer = List.filled(block_size, 0.0)
  var cubic_buffer = List.filled(block_size, 0.0)
  for start in 0..sample_count by block_size {
    end = min(start + block_size, sample_count)
    edit tanhs = tanh_buffer[..end - start]
    edit squares = square_buffer[..end - start]
    edit cubics = cubic_buffer[..end - start]
    for index, edit sums in all {
      tanhs.fill(0.0)
      for at, signal in signals {
        matrix.add_scaled(edit tanhs, directions[index][at], signal[start..end])
      }

      for edit sample in tanhs { sample = sample.tanh() }
      for at, sample in tanhs { squares[at] = sample * sample }
      for at, sample in tanhs { cubics[at] = sample * (sample * sample + resting_tanh) }
      sums.even.slope += math.sum_of(squares, square => 1.0 - square)
      sums.odd.slope += math.sum_of(tanhs, tanh => 2.0 * tanh * (1.0 - tanh * tanh))
      sums.resting.slope += math.sum_of(squares, square => {
        (3.0 * square + resting_tanh) * (1.0 - square)
      })

      for at, signal in signals {
        sums.even.pull[at] += math.dot(tanhs, signal[start..end])
        sums.odd.pull[at] += math.dot(squares, signal[start..end])
        sums.resting.pull[at] += math.dot(cubics, signal[start..end])
      }
    }
  }

  all
}

fn distance(a: [F64], b: [F64]) -> F64 {
  math.sum_of_pairs(a, b, (x, y) => (x - y) * (x - y)).sqrt()
}

// Returns how many standard errors a white signal's contrasts are from a bell's.
pub fn non_gaussianity(signal: [F64]) -> F64 {
  size = F64(signal.size)
  even = math.sum_of(signal, sample => log_cosh(sample)) / size - bell_log_cosh
  odd = math.sum_of(signal, sample => sample - sample.tanh()) / size
  tanh_squared = math.sum_of(signal, sample => sample.tanh().powi(2)) / size
  resting = max(bell_tanh_squared + tanh_squared_per_log_cosh * even - tanh_squared, 0.0)
  size.sqrt() * matrix.length([
    even / log_cosh_deviation,
    odd_weight * odd / tanh_deviation,
    resting_weight * resting / resting_deviation,
  ])
}

// cosh itself would overflow on a lone spike in a long recording.
fn log_cosh(x: F64) -> F64 { x.abs() + (((-2.0 * x.abs()).exp() + 1.0) / 2.0).ln() }
