// How white signals were made from the channels, so that they can be made from new samples too.
//
// A recipe repeats the arithmetic of whitening step by step, and so gives the same signals to the
// last digit. One matrix and the means would be shorter, but would lose a faint source to rounding
// where the channels have large offsets or are almost copies.

import ./matrix { Matrix }

pub type Exponent = Int where -1074 <= it <= 1024

// A mean that was subtracted from some samples, and then a share of each earlier signal.
pub data Removal { mean: F64, shares: List<F64> }

// Makes one signal, by dividing a channel by 2^exponent and then using the other fields in order.
pub data Step {
  channel: Size,
  exponent: Exponent,
  rough_mean: F64,
  first: Removal,
  second: Removal,
  deviation: F64,
}

pub data Recipe {
  // There's one for each independent channel.
  steps: List<Step>,

  // If only the strongest components were kept, a row for each that blends the steps' signals.
  strongest: Matrix? = none,
}

pub fn Recipe.signal_count(self) -> Size { @strongest?.size else @steps.size }

// Whether it can be followed for this many channels. One that was read from bytes may be anything.
pub fn Recipe.suits(self, channel_count: Size) -> Bool {
  for index, step in @steps {
    if step.channel >= channel_count { return false }
    if step.first.shares.size != index or step.second.shares.size != index { return false }
  }

  directions = @strongest else return true
  directions.size <= @steps.size and directions.all(row => row.size == @steps.size)
}

// Returns the white signals. Where samples are far beyond the learned ones, they may not be finite.
pub fn Recipe.follow(self, channels: [List<F64>]) -> Matrix {
  var signals = Matrix()
  for step in @steps { signals.push(step.signal(channels[step.channel], signals)) }
  if @strongest is some(directions) { matrix.product(directions, signals) } else { signals }
}

fn Step.signal(self, channel: [F64], earlier: [List<F64>]) -> List<F64> {
  var samples = channel.map(sample => sample.ldexp(-@exponent) - @rough_mean)
  @first.take_from(edit samples, earlier)
  @second.take_from(edit samples, earlier)
  for edit sample in samples { sample /= @deviation }
  samples
}

fn Removal.take_from(self, edit samples: [F64], earlier: [List<F64>]) {
  for edit sample in samples { sample -= @mean }
  for index, signal in earlier { matrix.add_scaled(edit samples, -@shares[index], signal) }
}
