// The rules for which sources are noise-like, and which are reliable.

part of unmix

type Rating { recurrences: Size, is_noise_like: Bool, is_reliable: Bool }

// Rates all of a separation's sources, given each one's matches and its non-Gaussianity.
fn rate(matches: [List<F64>], scores: [F64], options: Options) -> List<Rating> {
  require matches.size == scores.size

  cutoff = noise_cutoff(source_count: scores.size)
  noise_count = scores.count(score => score <= cutoff)
  List.filled_by(scores.size, at => {
    recurrences = stability.recurrences(matches[at], options.min_correlation)
    is_noise_like = scores[at] <= cutoff

    // A lone noise-like source is fixed by the others. But any rotation of two is as good as
    // another, so restarts that agree on one have only found the same chance pattern.
    may_be_chance = is_noise_like and noise_count >= 2
    is_reliable = recurrences >= options.required_recurrences() and not may_be_chance
    Rating { recurrences, is_noise_like, is_reliable }
  })
}

// The more sources there are, the more rotations there are in which to find a chance pattern.
fn noise_cutoff(source_count: Size) -> F64 { 2.0 + 2.0 * F64(source_count).sqrt() }

fn Options.required_recurrences(self) -> Int {
  @required_restarts else max(2, @restarts - @restarts / 5)
}

// The claims about these rules are written in terms of the definitions below.

spec fn is_rated_fairly(source: Source, all: [Source], options: Options) -> Bool {
  is_distinct = not source.is_noise_like or all.count(each => each.is_noise_like) == 1
  is_counted_fairly(source, options)
    and source.is_reliable == (recurs_enough(source, options) and is_distinct)
}

spec fn is_counted_fairly(source: Source, options: Options) -> Bool {
  found = source.matches.count(correlation => correlation >= options.min_correlation)
  source.matches.size == options.restarts and source.recurrences == found
}

spec fn recurs_enough(source: Source, options: Options) -> Bool {
  match options.required_restarts {
    some(required) => source.recurrences >= required
    none => source.recurrences >= 2 and 5 * source.recurrences >= 4 * options.restarts
  }
}

spec fn is_flagged_fairly(source: Source, source_count: Size) -> Bool {
  source.is_noise_like == is_within_cutoff(source.non_gaussianity(), source_count)
}

// It's opaque so that the proofs that only move sources skip the arithmetic.
spec fn is_within_cutoff(score: F64, source_count: Size) -> Bool {
  opaque
  score <= 2.0 + 2.0 * F64(source_count).sqrt()
}

spec fn has_true_score(source: Source) -> Bool {
  identical(source.non_gaussianity(), fast_ica.non_gaussianity(source.signal))
}
