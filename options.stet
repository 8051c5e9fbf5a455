// What a caller can choose about a separation.

part of unmix

pub type Positive = Int where it >= 1
pub type MinCorrelation = stability.MinCorrelation
pub type Stretch = stretches.Stretch
pub type GlitchLimit = glitches.Limit

// Below the lower limit, rounding errors in a long recording would count as sources.
pub type NoiseFloor = F64 where 1e-9 <= it < 1.0

pub data Options {
  // How many times FastICA runs, each time from a random start.
  restarts: Positive = 10,

  // How many restarts have to find a reliable source. The default is four fifths of them, rounded
  // up, and at least 2.
  required_restarts: Positive? = none,

  // How closely an output of a restart has to correlate with a source, to count as finding it.
  min_correlation: MinCorrelation = 0.95,

  // With more independent channels than this, only the strongest principal components are retained.
  max_sources: Positive? = none,

  // A channel is independent if those already counted leave more than this fraction of its standard
  // deviation unexplained.
  noise_floor: NoiseFloor = 1e-6,

  // The most iterations of FastICA in one restart. If the restart escapes from blends by their
  // entropy, it gets as many again. Its escape by timing gets as many sweeps, but at most 15.
  max_iterations: Positive = 200,

  // Stretches to keep out of the learning, each as its first sample and the one after its last.
  // They may overlap, be empty, and come in any order.
  skipped: List<Stretch> = [],

  // A moment is a glitch, and is kept out of the learning, if any channel is more than this many
  // standard deviations from its mean there. Skipped stretches aren't judged, and don't count.
  glitch_limit: GlitchLimit? = none,
}

// Learning isn't told what was left out, so that it can't matter how those samples were named.
fn Options.for_learning(self) -> Options { Options { ..self, skipped: [], glitch_limit: none } }
