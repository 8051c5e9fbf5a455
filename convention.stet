// The rules for the sources' order and signs, which the seed mustn't decide.

part of unmix

// Turns the component over if that makes its largest weight positive.
fn Component.upright(take self) -> Component {
  claim follows_sign_convention(result.weights)

  if @weights[matrix.leading(@weights)] >= 0.0 { return self }
  Component { direction: negated(@direction), weights: negated(@weights), signal: negated(@signal) }
}

fn negated(values: [F64]) -> List<F64> { values.map(value => -value) }

// Returns the sources' strengths, given the lengths of their weights.
fn tied_lengths(lengths: [F64]) -> List<F64> {
  claim result.size == lengths.size and every at, strength in result {
    identical(strength, lengths[at]) or 0.999999 * strength <= lengths[at] < strength
  }

  lengths.map(length => matrix.greatest_tie(length, lengths))
}

fn put_in_order(edit sources: [Source]) {
  // Sorting is stable, so the first sort decides among sources that are equally strong.
  sources.sort_by(source => -lean_to_first(source.weights))
  sources.sort_by(source => -source.strength())
}

// It orders sources that are equally strong, by counting their earlier weights for more. With a
// whole number in place of pi, different round weights could have the same total.
fn lean_to_first(weights: [F64]) -> F64 {
  var total = 0.0
  for at, weight in weights { total += weight / (F64(at) + math.pi) }
  total
}

expect lean_to_first([math.pi, -20.0 * (1.0 + math.pi), 300.0 * (2.0 + math.pi)])
  .is_near(281.0, 1e-12)

// The claims about these rules are written in terms of the definitions below.

spec fn has_true_strength(source: Source) -> Bool {
  is_strength_of(source.strength(), source.weights)
}

// It's opaque so that the proofs that only move sources skip the arithmetic.
spec fn is_strength_of(strength: F64, weights: [F64]) -> Bool {
  opaque
  length = matrix.length(weights)
  identical(strength, length) or 0.999999 * strength <= length < strength
}

spec fn may_precede(earlier: Source, later: Source) -> Bool {
  earlier.strength() > later.strength()
    or (earlier.strength() == later.strength()
      and lean_to_first(earlier.weights) >= lean_to_first(later.weights))
}

spec fn follows_sign_convention(weights: [F64]) -> Bool {
  any at in 0..weights.size { matrix.is_leading(weights, at) and weights[at] >= 0.0 }
}
