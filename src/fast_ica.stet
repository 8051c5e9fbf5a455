// One restart of symmetric FastICA with the log cosh contrast (Hyvärinen, 1999). It rotates white
// signals until each output is as unlike bell-shaped noise as it can be.

import math
import random
import ./matrix { Matrix }

// The iterations end early once no output wants to turn further than this, in radians.
const converged_turn = 1e-6

// An output has settled if it ends up wanting to turn no further than this. It's looser than
// converged_turn, because outputs that hold only noise may wander forever, and nudge the others.
const settled_turn = 1e-2

// The iterations are split into this many phases, and each one's steps are half as long as the last
// one's. With full steps throughout, a few channels of noise keep every output from settling.
const phases = 4

// Samples are taken this many at a time, so that they stay in the cache for all of the outputs.
const block_size = 512

// For bell-shaped samples of variance 1, the mean of log cosh, and the standard deviation of the
// part of it that fixing their variance leaves to chance. Both come from numerical integration.
const bell_contrast = 0.374567207491438
const bell_contrast_deviation = 0.0795478911798416

// An output's direction has length 1, and holds a factor for each white signal.
pub data Output { direction: List<F64>, is_settled: Bool }

// Returns perpendicular directions that favor no orientation.
pub fn random_start(size: Size, edit rng: random.Rng) -> Matrix {
  claim result.size == size

  matrix.axes(List.filled_by(size, _ => List.filled_by(size, _ => rng.normal()))).rotation
}

// Returns an output for each of the starting directions. They're still perpendicular.
pub fn run(signals: [List<F64>], start: Matrix, max_iterations: Int) -> List<Output> {
  claim result.size == start.size

  outputs = iterate(signals, start, max_iterations)
  better_start = split_even_blends(signals, outputs) else return outputs
  iterate(signals, better_start, max_iterations)
}

// FastICA can settle on the sum and the difference of two sources, as it often does with machines
// that switch on and off. This is the test for that by Tichavský, Koldovský and Oja (2006): it
// turns each pair of settled outputs by 45 degrees, and keeps the turn if it makes them less like
// noise. It returns none if no pair gains.
fn split_even_blends(signals: [List<F64>], outputs: [Output]) -> Matrix? {
  claim if result is some(directions) { directions.size == outputs.size }

  var directions = outputs.map(output => output.direction)
  var blends = matrix.product(directions, signals)
  var scores = blends.map(blend => non_gaussianity(blend))
  var has_turned = false
  for second in 1..outputs.size {
    for first in 0..second {
      if not (outputs[first].is_settled and outputs[second].is_settled) { continue }

      (a, b) = turned_halfway(blends[first], blends[second])
      (a_score, b_score) = (non_gaussianity(a), non_gaussianity(b))
      if a_score.hypot(b_score) <= scores[first].hypot(scores[second]) { continue }

      (blends[first], blends[second]) = (a, b)
      (scores[first], scores[second]) = (a_score, b_score)
      (directions[first], directions[second]) =
        turned_halfway(directions[first], directions[second])
      has_turned = true
    }
  }

  if has_turned { directions } else { none }
}

fn turned_halfway(a: [F64], b: [F64]) -> (List<F64>, List<F64>) {
  scale = F64(0.5).sqrt()
  sum = List.filled_by(a.size, at => scale * (a[at] + b[at]))
  difference = List.filled_by(a.size, at => scale * (a[at] - b[at]))
  (sum, difference)
}

fn iterate(signals: [List<F64>], start: Matrix, max_iterations: Int) -> List<Output> {
  claim result.size == start.size

  var directions = copy start, turns = List.filled(start.size, F64.infinity())
  for iteration in 0..max_iterations {
    phase = (F64(phases) * F64(iteration) / F64(max_iterations)).floor()
    step = (-phase).exp2()

    // If the moved directions collapse into one another, there's no way on from here.
    next = matrix.nearest_rotation(moved(signals, directions, step)) else break
    for at, direction in directions { turns[at] = distance(direction, next[at]) / step }
    directions = next
    if matrix.peak(turns) <= converged_turn { break }
  }

  List.filled_by(directions.size, at => {
    Output { direction: directions[at], is_settled: turns[at] <= settled_turn }
  })
}

// With a step of 1, this is FastICA's update, w = E[z g(w·z)] - E[g'(w·z)] w, with the sign that
// keeps w pointing the same way. A shorter step scales down the part that's across w.
fn moved(signals: [List<F64>], directions: Matrix, step: F64) -> Matrix {
  claim result.size == directions.size

  var all = Matrix()
  for at, sums in sum_over_samples(signals, directions) {
    direction = directions[at]
    along = math.dot(sums.pull, direction)
    var across = copy sums.pull
    matrix.add_scaled(edit across, -along, direction)

    curvature = along - sums.slope
    var next = direction.map(factor => factor * curvature.abs())
    matrix.add_scaled(edit next, step.copysign(curvature), across)
    all.push(next)
  }

  all
}

// The sums of z g(w·z) and of g'(w·z) over the samples z, for one direction w. Here g is tanh.
type Sums { pull: List<F64>, slope: F64 }

fn sum_over_samples(signals: [List<F64>], directions: Matrix) -> List<Sums> {
  var all = directions.map(_ => Sums { pull: List.filled(signals.size, 0.0), slope: 0.0 })
  sample_count = (signals.first() else return all).size
  var buffer = List.filled(block_size, 0.0)
  for start in 0..sample_count by block_size {
    end = min(start + block_size, sample_count)
    edit output = buffer[..end - start]
    for index, edit sums in all {
      output.fill(0.0)
      for at, signal in signals {
        matrix.add_scaled(edit output, directions[index][at], signal[start..end])
      }

      for edit sample in output { sample = sample.tanh() }
      sums.slope += F64(output.size) - math.dot(output, output)
      for at, signal in signals { sums.pull[at] += math.dot(output, signal[start..end]) }
    }
  }

  all
}

fn distance(a: [F64], b: [F64]) -> F64 {
  math.sum_of_pairs(a, b, (x, y) => (x - y) * (x - y)).sqrt()
}

// Returns how many standard errors a white signal's contrast is from that of bell-shaped noise.
pub fn non_gaussianity(signal: [F64]) -> F64 {
  size = F64(signal.size)
  contrast = math.sum_of(signal, sample => log_cosh(sample)) / size
  (contrast - bell_contrast).abs() * size.sqrt() / bell_contrast_deviation
}

// cosh itself would overflow on a lone spike in a long recording.
fn log_cosh(x: F64) -> F64 { x.abs() + (((-2.0 * x.abs()).exp() + 1.0) / 2.0).ln() }
