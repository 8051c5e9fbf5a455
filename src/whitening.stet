// Removes the channels' correlations, and finds how many of them are independent.
//
// It works on the samples themselves, by Gram-Schmidt with pivoting. A covariance matrix would
// square them, and lose half of the digits that tell a faint source from a rounding error.

import math
import ./matrix { Matrix }
import ./recipe { Exponent, Recipe, Removal, Step }

// A channel that was computed from others is off by a few steps in its last digit. What varies by
// no more than this many such steps isn't a signal.
const rounding_steps = 16.0

// The channels, as their means plus a weighted sum of signals that are uncorrelated, with mean 0
// and variance 1.
pub data Whitened {
  means: List<F64>,
  signals: Matrix,

  // A row for each signal, with its weight in each channel.
  weights: Matrix,

  // For each channel, the root mean square of the part that the signals leave out.
  discarded: List<F64>,

  // It has to record all that's done to a sample here, in the same order.
  recipe: Recipe,
}

// The part of a channel that no signal explains yet. It's divided by 2^exponent, so that its
// squares neither overflow nor underflow, whatever the channel's units.
type Residual {
  samples: List<F64>,
  exponent: Exponent,
  rough_mean: F64,
  removed: Removal,
  floor: F64,
}

fn Residual.new(channel: [F64], noise_floor: F64) -> Residual {
  peak = matrix.peak(channel)
  (_, exponent) = peak.frexp()
  var samples = channel.map(sample => sample.ldexp(-exponent))

  // The second pass removes the first one's rounding error, which a large offset magnifies.
  rough_mean = center(edit samples)
  removed = Removal { mean: center(edit samples), shares: [] }

  step = (peak.nextafter(F64.infinity()) - peak).ldexp(-exponent)
  floor = max(noise_floor * root_mean_square(samples), rounding_steps * step)
  Residual { samples, exponent, rough_mean, removed, floor }
}

fn Residual.in_channel_units(self, value: F64) -> F64 { value.ldexp(@exponent) }

fn Residual.mean(self) -> F64 { @in_channel_units(@rough_mean + @removed.mean) }

fn Residual.times_floor(self) -> F64 { root_mean_square(@samples) / @floor }

// Returns how many standard deviations each sample is above the mean, or none if they vary only by
// rounding. The samples have to be finite, and there has to be one.
pub fn standardized(channel: [F64]) -> List<F64>? {
  residual = Residual(channel, noise_floor: 0.0)
  var samples = residual.samples
  deviation = root_mean_square(samples)
  if deviation <= residual.floor { return none }
  for edit sample in samples { sample /= deviation }
  samples
}

// Returns a signal for each independent channel. A channel is independent if the ones that were
// taken before it leave more than `noise_floor` of its standard deviation unexplained. The channels
// have to be finite, of one length, and not empty.
pub fn whiten(channels: [List<F64>], noise_floor: F64) -> Whitened {
  claim result.signals.size <= channels.size

  var residuals = channels.map(channel => Residual(channel, noise_floor))
  var signals = Matrix(), weights = Matrix(), steps = List<Step>()
  for _ in channels {
    clarities = residuals.map(residual => residual.times_floor())
    if matrix.peak(clarities) <= 1.0 { break }

    // At first the channels usually tie, and the rounding that their units cause mustn't decide.
    (signal, step) = next_signal(residuals, matrix.leading(clarities), signals)
    var row = List<F64>()
    for edit residual in residuals {
      weight = remove_signal(edit residual.samples, signal)
      residual.removed.shares.push(weight)
      row.push(residual.in_channel_units(weight))
    }

    signals.push(signal)
    weights.push(row)
    steps.push(step)
  }

  Whitened {
    means: residuals.map(residual => residual.mean()),
    signals,
    weights,
    discarded: residuals.map(each => each.in_channel_units(root_mean_square(each.samples))),
    recipe: Recipe { steps },
  }
}

// Keeps the `count` directions that hold most of the channels' variance, which are their principal
// components, and counts the others as discarded.
pub fn Whitened.keep_strongest(edit self, count: Int) {
  require count >= 1, @recipe.strongest is none
  claim @signals.size == min(count, old @signals.size)

  if @signals.size <= count { return }

  // The weights are scaled to at most 1, since finding their axes squares them.
  (_, exponent) = matrix.peak(@weights.map(row => matrix.peak(row))).frexp()
  axes = matrix.axes(@weights.map(row => row.map(weight => weight.ldexp(-exponent))))

  // The turned rows give the strengths. Blending the weights again would leave a large channel's
  // rounding errors in each, and those can outweigh a small channel.
  order = List.filled_by(@signals.size, at => at).sorted_by(at => -matrix.length(axes.rows[at]))
  directions = order.map(at => axes.rotation[at])

  for dropped in matrix.product(directions[count..], @weights) {
    for channel, weight in dropped { @discarded[channel] = @discarded[channel].hypot(weight) }
  }

  @signals = matrix.product(directions[..count], @signals)
  @weights = matrix.product(directions[..count], @weights)
  @recipe.strongest = copy directions[..count]
}

// The mean and the earlier signals are removed once more, since scaling up a small residual also
// scales up the traces of them that rounding left.
fn next_signal(residuals: [Residual], channel: Size, earlier: [List<F64>]) -> (List<F64>, Step) {
  residual = residuals[channel]
  var samples = copy residual.samples
  var second = Removal { mean: center(edit samples), shares: [] }
  for signal in earlier { second.shares.push(remove_signal(edit samples, signal)) }
  deviation = root_mean_square(samples)
  step = Step {
    channel,
    exponent: residual.exponent,
    rough_mean: residual.rough_mean,
    first: residual.removed,
    second,
    deviation,
  }

  (samples.map(sample => sample / deviation), step)
}

// Subtracts the multiple of a signal of variance 1 that fits the samples best, and returns it.
fn remove_signal(edit samples: [F64], signal: [F64]) -> F64 {
  weight = math.dot(samples, signal) / F64(samples.size)
  matrix.add_scaled(edit samples, -weight, signal)
  weight
}

// Subtracts the mean, and returns it.
fn center(edit samples: [F64]) -> F64 {
  mean = math.sum(samples) / F64(samples.size)
  for edit sample in samples { sample -= mean }
  mean
}

fn root_mean_square(samples: [F64]) -> F64 {
  (math.dot(samples, samples) / F64(samples.size)).sqrt()
}
