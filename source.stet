// A source in its two shapes: with its signal in a Separation, and without it in a Fit.

part of unmix

pub type Source {
  // It has mean 0 and variance 1 over the samples that were learned from.
  pub signal: List<F64>,

  // How much of the signal is in each channel, in that channel's units. The largest is positive.
  pub weights: List<F64>,

  // For each restart, the correlation between this source and the closest output that settled.
  pub matches: List<F64>,

  // How many of those matches reach min_correlation.
  pub recurrences: Size,

  // Whether its non_gaussianity() is at most 2 plus twice the square root of the number of sources.
  pub is_noise_like: Bool,

  // Whether it recurs in the required number of restarts, and isn't one of several that are
  // noise-like.
  pub is_reliable: Bool,

  // The last digits of a length vary with the random numbers, and mustn't decide the order. So
  // sources whose weights' lengths tie all hold the greatest of those here.
  tied_length: F64,

  // The non-Gaussianity of the samples that were learned from.
  score: F64,

  // How much of each white signal is in this one.
  direction: List<F64>,
}

Source is Equal

// The length of the weights, to a millionth. Its square is the variance that the source adds to all
// the channels.
pub fn Source.strength(self) -> F64 { @tied_length }

// The mean of the matches, which is 1 if every restart found exactly this source.
pub fn Source.stability(self) -> F64 { mean_match(@matches) }

fn mean_match(matches: [F64]) -> F64 { math.sum(matches) / F64(matches.size) }

// How many standard errors the signal is from bell-shaped noise, if its samples are independent.
// Being lopsided and resting at its mean each count a third as much as being flat or peaked. Every
// restart sees the same samples, so a chance pattern in noise can recur, and this tells it from a
// real source, whose score grows with its length.
pub fn Source.non_gaussianity(self) -> F64 { @score }

// A Source without its signal. The fields and methods mean what they do there.
//
// They have to be repeated. Callers use the public ones straight from either type, and a Stet
// record can't take its fields or methods from another. Nor can the private ones move into a record
// that both hold, since saved fits have them here, by these names.
pub type LearnedSource {
  pub weights: List<F64>,
  pub matches: List<F64>,
  pub recurrences: Size,
  pub is_noise_like: Bool,
  pub is_reliable: Bool,
  tied_length: F64,
  score: F64,
  direction: List<F64>,
}

LearnedSource is Equal
LearnedSource is Bytes

pub fn LearnedSource.strength(self) -> F64 { @tied_length }

pub fn LearnedSource.stability(self) -> F64 { mean_match(@matches) }

pub fn LearnedSource.non_gaussianity(self) -> F64 { @score }

// These two copy the fields one by one, since `..` needs a record of the same type. A new field
// goes in both, and in is_same_source, by which the claims on fits prove that they copy it
// faithfully.

fn Source.learned(self) -> LearnedSource {
  LearnedSource {
    weights: @weights,
    matches: @matches,
    recurrences: @recurrences,
    is_noise_like: @is_noise_like,
    is_reliable: @is_reliable,
    tied_length: @tied_length,
    score: @score,
    direction: @direction,
  }
}

fn LearnedSource.with_signal(self, take signal: List<F64>) -> Source {
  Source {
    signal,
    weights: @weights,
    matches: @matches,
    recurrences: @recurrences,
    is_noise_like: @is_noise_like,
    is_reliable: @is_reliable,
    tied_length: @tied_length,
    score: @score,
    direction: @direction,
  }
}

fn Source.is_finite(self) -> Bool {
  are_finite(@signal)
    and are_finite(@weights)
    and are_finite(@matches)
    and @strength().is_finite()
    and @score.is_finite()
    and lean_to_first(@weights).is_finite()
}

fn are_finite(values: [F64]) -> Bool { values.all(value => value.is_finite()) }

// The claims on fits are written in terms of this definition.

spec fn is_same_source(source: Source, learned: LearnedSource) -> Bool {
  identical(source.weights, learned.weights)
    and identical(source.matches, learned.matches)
    and source.recurrences == learned.recurrences
    and source.is_noise_like == learned.is_noise_like
    and source.is_reliable == learned.is_reliable
    and identical(source.strength(), learned.strength())
    and identical(source.non_gaussianity(), learned.non_gaussianity())
    and identical(source.direction, learned.direction)
}
