// One of the signals that a recording was separated into, and all that's known about it.

part of unmix

pub type Source {
  // It has mean 0 and variance 1 over the samples that were learned from.
  pub signal: List<F64>,

  // How much of the signal is in each channel, in that channel's units. The largest is positive.
  pub weights: List<F64>,

  // For each restart, the correlation between this source and the closest output that settled.
  pub matches: List<F64>,

  // How many of those matches reach min_correlation.
  pub recurrences: Size,

  // Whether its non_gaussianity() is at most 2 plus twice the square root of the number of sources.
  pub is_noise_like: Bool,

  // Whether it recurs in the required number of restarts, and isn't one of several that are
  // noise-like.
  pub is_reliable: Bool,

  // The last digits of a length vary with the random numbers, and mustn't decide the order. So
  // sources whose weights' lengths tie all hold the greatest of those here.
  tied_length: F64,

  // The non-Gaussianity of the samples that were learned from.
  score: F64,

  // How much of each white signal is in this one.
  direction: List<F64>,
}

Source is Equal

// The length of the weights, to a millionth. Its square is the variance that the source adds to all
// the channels.
pub fn Source.strength(self) -> F64 { @tied_length }

// The mean of the matches, which is 1 if every restart found exactly this source.
pub fn Source.stability(self) -> F64 { mean_match(@matches) }

fn mean_match(matches: [F64]) -> F64 { math.sum(matches) / F64(matches.size) }

// How many standard errors the signal is from bell-shaped noise, if its samples are independent.
// Being lopsided and resting at its mean each count a third as much as being flat or peaked. Every
// restart sees the same samples, so a chance pattern in noise can recur, and this tells it from a
// real source, whose score grows with its length.
pub fn Source.non_gaussianity(self) -> F64 { @score }

fn Source.is_finite(self) -> Bool {
  are_finite(@signal)
    and are_finite(@weights)
    and are_finite(@matches)
    and @strength().is_finite()
    and @score.is_finite()
    and lean_to_first(@weights).is_finite()
}

fn are_finite(values: [F64]) -> Bool { values.all(value => value.is_finite()) }
