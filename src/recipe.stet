// How white signals were made from the channels, so that they can be made from new samples too.
//
// A recipe repeats the arithmetic of whitening step by step, and so gives the same signals to the
// last digit. One matrix and the means would be shorter, but would lose a faint source to rounding
// where the channels have large offsets or are almost copies.

import ./matrix { Matrix, column_of, weighted_sum }
import ./stretches { are_in_order }

pub type Exponent = Int where -1074 <= it <= 1024

// A mean that was subtracted from some samples, and then a share of each earlier signal.
pub data Removal { mean: F64, shares: List<F64> }

// Makes one signal, by dividing a channel by 2^exponent and then using the other fields in order.
pub data Step {
  channel: Size,
  exponent: Exponent,
  rough_mean: F64,
  first: Removal,
  second: Removal,
  deviation: F64,
}

pub data Recipe {
  // There's one for each independent channel.
  steps: List<Step>,

  // If only the strongest components were kept, a row for each that blends the steps' signals.
  strongest: Matrix? = none,
}

pub fn Recipe.signal_count(self) -> Size { @strongest?.size else @steps.size }

// Which of this many channels the steps read.
pub fn Recipe.channels_read(self, channel_count: Size) -> List<Size> {
  claim are_in_order(result)
  claim every channel in result { channel < channel_count }
  claim every step in @steps { step.channel >= channel_count or result.has(step.channel) }

  all: List<Size> = List.filled_by(channel_count, channel => channel)
  all.filter(channel => @steps.any(step => step.channel == channel))
}

// Whether it can be followed for this many channels. One that was read from bytes may be anything.
pub fn Recipe.suits(self, channel_count: Size) -> Bool {
  for index, step in @steps {
    if step.channel >= channel_count { return false }
    if step.first.shares.size != index or step.second.shares.size != index { return false }
  }

  directions = @strongest else return true
  directions.size <= @steps.size and directions.all(row => row.size == @steps.size)
}

// Returns the white signals. Where samples are far beyond the learned ones, they may not be finite.
pub fn Recipe.follow(self, channels: [List<F64>]) -> Matrix {
  require not channels.is_empty(), channels.all(samples => samples.size == channels[0].size)
  require @suits(channels.size)
  claim result.all(signal => signal.size == channels[0].size)
  claim every at in 0..channels[0].size {
    identical(column_of(result, at), white_moment(self, column_of(channels, at)))
  }

  var signals = Matrix()
  for index, step in @steps {
    invariant every at in 0..channels[0].size {
      identical(column_of(signals, at), after_steps(@steps[..index], column_of(channels, at)))
    }

    signals.push(step.signal(channels[step.channel], signals))
  }

  if @strongest is some(directions) { matrix.product(directions, signals) } else { signals }
}

fn Step.signal(self, channel: [F64], earlier: [List<F64>]) -> List<F64> {
  claim result.size == channel.size and every at, sample in result {
    identical(sample, after_step(self, channel[at], column_of(earlier, at)))
  }

  var samples = channel.map(sample => sample.ldexp(-@exponent) - @rough_mean)
  @first.take_from(edit samples, earlier)
  @second.take_from(edit samples, earlier)
  for edit sample in samples { sample /= @deviation }
  samples
}

fn Removal.take_from(self, edit samples: [F64], earlier: [List<F64>]) {
  claim every at, sample in samples {
    identical(sample, after_removal(self, (old samples)[at], column_of(earlier, at)))
  }

  for edit sample in samples { sample -= @mean }
  for index, signal in earlier {
    invariant every at, sample in samples {
      identical(sample, after_removal(self, (old samples)[at], column_of(earlier, at)[..index]))
    }

    matrix.add_scaled(edit samples, -@shares[index], signal)
  }
}

// These do the same for one moment, given a sample of each channel. They see no other moment.

pub spec fn white_moment(recipe: Recipe, moment: [F64]) -> [F64] {
  opaque
  signals = after_steps(recipe.steps, moment)
  directions = recipe.strongest else return signals
  directions.map(direction => weighted_sum(0.0, direction, signals))
}

spec fn after_steps(steps: [Step], moment: [F64]) -> [F64] {
  last = steps.last() else return []
  earlier = after_steps(steps[..steps.size - 1], moment)
  earlier + [after_step(last, moment.get(last.channel) else F64.nan(), earlier)]
}

spec fn after_step(step: Step, sample: F64, earlier: [F64]) -> F64 {
  opaque
  residual = after_removal(step.first, sample.ldexp(-step.exponent) - step.rough_mean, earlier)
  after_removal(step.second, residual, earlier) / step.deviation
}

spec fn after_removal(removal: Removal, sample: F64, earlier: [F64]) -> F64 {
  weighted_sum(sample - removal.mean, removal.shares.map(share => -share), earlier)
}

pub proof fn only_read_channels_matter(recipe: Recipe, a: [F64], b: [F64]) {
  require every step in recipe.steps { identical(a.get(step.channel), b.get(step.channel)) }
  claim identical(white_moment(recipe, a), white_moment(recipe, b))
}
