// Recovers independent sources from several channels that each hold a different blend of them, by
// FastICA, and rates each source by how often it recurs across restarts and how unlike noise it is.

pub module

part fit
part input
part options
part separation
part source
part proofs/blocks
part proofs/glitch_limit
part proofs/saving
part proofs/skipping
part proofs/unread
part proofs/without

import bytes { Bytes }
import math
import parallel
import random
import ./src/envelope
import ./src/fast_ica { Output }
import ./src/glitches
import ./src/matrix { Matrix }
import ./src/recipe { Recipe }
import ./src/stability
import ./src/stretches
import ./src/timing { Timing }
import ./src/unblending
import ./src/whitening { Whitened }

// Each channel is one sensor's samples, taken at the same times as the others'. The same channels
// and the same random numbers give the same answer.
pub fn separate(
  channels: [List<F64>],
  edit rng: random.Rng,
  options: Options = Options {},
) -> Separation fails InputError {
  spec is_valid = is_recording(channels)
    and (options.required_restarts else 1) <= options.restarts
    and can_skip(options.skipped, channels[0].size)

  claim if is_valid {
    unlearned = options.skipped + stretches.of_moments(find_glitches(channels, options))
    if can_skip(unlearned, channels[0].size) {
      succeeds or (fails :too_far(_) and not are_empty(unlearned))
    } else {
      fails :all_glitches
    }
  } else {
    fails
  }

  claim if succeeds { result.glitches == find_glitches(channels, options) }
  claim if succeeds {
    are_listed_fairly(result.glitches, options.skipped, channels[0].size)
  }

  claim if succeeds and options.glitch_limit is none { result.glitches.is_empty() }
  claim if succeeds {
    result.independent_channels <= channels.size
      and result.sources.size
        == min(result.independent_channels, options.max_sources else channels.size)
  }

  claim if succeeds {
    every source in result.sources { is_rated_fairly(source, result.sources, options) }
  }

  claim if succeeds {
    every source in result.sources { is_flagged_fairly(source, result.sources.size) }
  }

  // Nobody is told to rely on noise that could be any blend with other noise.
  claim if succeeds {
    every at, source in result.sources {
      every other_at, other in result.sources {
        at == other_at or not (source.is_reliable and source.is_noise_like and other.is_noise_like)
      }
    }
  }

  claim if succeeds {
    every source in result.sources { follows_sign_convention(source.weights) }
  }

  claim if succeeds {
    every source in result.sources { has_true_strength(source) }
  }

  claim if succeeds {
    every at in 1..result.sources.size { may_precede(result.sources[at - 1], result.sources[at]) }
  }

  claim if succeeds {
    result.means.size == channels.size and result.sample_count == channels[0].size
  }

  claim if succeeds and are_empty(options.skipped) and result.glitches.is_empty() {
    every source in result.sources { has_true_score(source) }
  }

  // What's learned comes from the samples that are neither skipped nor glitches, and from no
  // others.
  claim if succeeds {
    kept = stretches.cut(channels, options.skipped + stretches.of_moments(result.glitches))
    alone = learned_from(kept, old rng, Options { ..options, skipped: [], glitch_limit: none })
    identical(result.fit(), alone.fit()) and identical(result.discarded, alone.discarded)
  }

  check_channels(channels)
  if options.required_restarts is some(required) and required > options.restarts {
    fail :too_few_restarts
  }

  check_stretches(options.skipped, channels[0].size)
  found = find_glitches(channels, options)
  left_out = options.skipped + stretches.of_moments(found)
  unskipped = Options { ..options, skipped: [], glitch_limit: none }
  if left_out.all(((start, end)) => start == end) {
    prove found.is_empty() by {
      prove found.is_empty() or left_out[options.skipped.size].1 == found[0] + 1
    }

    prove identical(stretches.cut(channels, left_out), channels)
    return learn(channels, edit rng, unskipped)
  }

  rest = stretches.cut(channels, left_out)
  if rest[0].is_empty() {
    fail if found.is_empty() { :all_skipped } else { :all_glitches }
  }

  learned = learn(rest, edit rng, unskipped)
  prove identical(learned, learned_from(rest, old rng, unskipped))
  separation = learned.fit().cover(channels, learned.discarded, found)
  proof same_count_of_noise(learned.sources, separation.sources)
  prove identical(separation.fit(), learned.fit())
  separation
}

// What's in a skipped stretch mustn't change what's learned, so it's cut out before any is judged.
fn find_glitches(channels: [List<F64>], options: Options) -> List<Size> {
  require not channels.is_empty()
  claim if options.glitch_limit is none { result.is_empty() }
  claim are_listed_fairly(result, options.skipped, channels[0].size)

  limit = options.glitch_limit else return []
  places = stretches.kept_positions(channels[0].size, options.skipped)
  glitches.find(stretches.cut(channels, options.skipped), limit).map(index => places[index])
}

// Learns from all of these samples, which have been checked.
fn learn(channels: [List<F64>], edit rng: random.Rng, options: Options) -> Separation {
  claim result.means.size == channels.size and result.sample_count == channels[0].size
  claim result.independent_channels <= channels.size and result.glitches.is_empty()
  claim result.sources.size
    == min(result.independent_channels, options.max_sources else channels.size)
  claim every source in result.sources { is_rated_fairly(source, result.sources, options) }
  claim every source in result.sources { is_flagged_fairly(source, result.sources.size) }
  claim every source in result.sources { follows_sign_convention(source.weights) }
  claim every source in result.sources { has_true_strength(source) and has_true_score(source) }
  claim every at in 1..result.sources.size {
    may_precede(result.sources[at - 1], result.sources[at])
  }

  var whitened = whitening.whiten(channels, options.noise_floor)
  independent_channels = whitened.signals.size
  if options.max_sources is some(limit) { whitened.keep_strongest(limit) }

  // The starts are drawn first, so that the answer doesn't depend on how the cores share the work.
  size = whitened.signals.size
  starts = List.filled_by(options.restarts, _ => fast_ica.random_start(size, edit rng))
  var sources = rated_sources(whitened, starts, options)

  // Sorting is stable, so the first sort decides among sources that are equally strong.
  sources.sort_by(source => -lean_to_first(source.weights))
  sources.sort_by(source => -source.strength())
  distrust_noise(edit sources)

  // allow(slow-guard): it reads the signals once, and each iteration of a restart does far more.
  Separation {
    sources,
    independent_channels,
    means: whitened.means,
    discarded: whitened.discarded,
    sample_count: channels[0].size,
    glitches: [],
    recipe: whitened.recipe,
  }
}

// Runs a restart from each start, and returns the sources of the most typical one.
fn rated_sources(whitened: Whitened, starts: [Matrix], options: Options) -> List<Source> {
  require not starts.is_empty()

  spec runs = starts.map(start => {
    restart(whitened.signals, Timing(whitened.signals), start, options.max_iterations)
  })

  spec chosen = runs[stability.most_typical(runs, options.min_correlation)]

  // No start is left out or counted twice.
  claim result.size == chosen.size and every index, source in result {
    source.matches.size == starts.size and every at, outputs in runs {
      source.matches[at] == stability.best_match(chosen[index].direction, outputs)
    }
  }

  claim if starts.all(start => start.size == whitened.signals.size) {
    result.size == whitened.signals.size
  }

  claim every source in result { follows_sign_convention(source.weights) }
  claim every source in result { has_true_strength(source) and has_true_score(source) }
  claim every source in result { is_flagged_fairly(source, result.size) }
  claim if starts.size == options.restarts {
    every source in result { is_rated_by_recurrence(source, options) }
  }

  timing = Timing(whitened.signals)
  restarts = parallel.map(starts, start => {
    restart(whitened.signals, timing, start, options.max_iterations)
  })

  typical = restarts[stability.most_typical(restarts, options.min_correlation)]
  lengths = typical.map(output => matrix.length(matrix.blend(output.direction, whitened.weights)))
  typical.map(output => rated_source(output.direction, whitened, restarts, lengths, options))
}

fn restart(signals: Matrix, timing: Timing, start: Matrix, max_iterations: Int) -> List<Output> {
  claim result.size == start.size

  unblending.unblend(fast_ica.run(signals, start, max_iterations), signals, timing, max_iterations)
}

// It's rated by its recurrences alone, since the other sources aren't known yet.
fn rated_source(
  direction: [F64],
  whitened: Whitened,
  restarts: [List<Output>],
  all_lengths: [F64],
  options: Options,
) -> Source {
  claim follows_sign_convention(result.weights)
  claim has_true_strength(result) and has_true_score(result)
  claim is_flagged_fairly(result, all_lengths.size)
  claim result.matches.size == restarts.size and every at, outputs in restarts {
    result.matches[at] == stability.best_match(direction, outputs)
  }

  claim if restarts.size == options.restarts { is_rated_by_recurrence(result, options) }

  matches = stability.matches(direction, restarts)
  recurrences = stability.recurrences(matches, options.min_correlation)
  var signal = matrix.blend(direction, whitened.signals)
  var weights = matrix.blend(direction, whitened.weights)
  is_turned_over = weights[matrix.leading(weights)] < 0.0
  if is_turned_over {
    signal = signal.map(sample => -sample)
    weights = weights.map(weight => -weight)
  }

  tied_length = matrix.greatest_tie(matrix.length(weights), all_lengths)
  score = fast_ica.non_gaussianity(signal)
  Source {
    signal,
    weights,
    matches,
    recurrences,
    is_noise_like: score <= noise_cutoff(all_lengths.size),
    is_reliable: recurrences >= options.required_recurrences(),
    tied_length,
    score,
    direction: direction.map(factor => if is_turned_over { -factor } else { factor }),
  }
}

// The more sources there are, the more rotations there are in which to find a chance pattern.
fn noise_cutoff(source_count: Size) -> F64 { 2.0 + 2.0 * F64(source_count).sqrt() }

// A lone noise-like source is fixed by the others. But any rotation of two is as good as another,
// so restarts that agree on one have only found the same chance pattern.
fn distrust_noise(edit sources: [Source]) {
  // Nothing changes but the rating.
  spec has_several = (old sources).count(source => source.is_noise_like) >= 2
  claim every at, before in old sources {
    is_reliable = before.is_reliable and not (before.is_noise_like and has_several)
    identical(sources[at], Source { ..before, is_reliable })
  }

  if sources.count(source => source.is_noise_like) < 2 { return }
  for edit source in sources {
    if source.is_noise_like { source.is_reliable = false }
  }
}

// It orders sources that are equally strong, by counting their earlier weights for more. With a
// whole number in place of pi, different round weights could have the same total.
fn lean_to_first(weights: [F64]) -> F64 {
  var total = 0.0
  for at, weight in weights { total += weight / (F64(at) + math.pi) }
  total
}

fn Options.required_recurrences(self) -> Int {
  @required_restarts else max(2, @restarts - @restarts / 5)
}

// The claims above are written in terms of these definitions.

fn learned_from(channels: [List<F64>], rng: random.Rng, options: Options) -> Separation {
  var own = copy rng
  learn(channels, edit own, options)
}

spec fn are_empty(skipped: [Stretch]) -> Bool {
  every (start, end) in skipped { start == end }
}

spec fn are_listed_fairly(found: [Size], skipped: [Stretch], sample_count: Int) -> Bool {
  stretches.are_in_order(found)
    and every at in found { at < sample_count and not stretches.is_skipped(skipped, at) }
}

spec fn can_skip(skipped: [Stretch], sample_count: Int) -> Bool {
  (every (start, end) in skipped { 0 <= start <= end <= sample_count })
    and any at in 0..sample_count { not stretches.is_skipped(skipped, at) }
}

spec fn is_rated_fairly(source: Source, all: [Source], options: Options) -> Bool {
  is_distinct = not source.is_noise_like or all.count(each => each.is_noise_like) == 1
  is_counted_fairly(source, options)
    and source.is_reliable == (recurs_enough(source, options) and is_distinct)
}

spec fn is_rated_by_recurrence(source: Source, options: Options) -> Bool {
  is_counted_fairly(source, options) and source.is_reliable == recurs_enough(source, options)
}

spec fn is_counted_fairly(source: Source, options: Options) -> Bool {
  found = source.matches.count(correlation => correlation >= options.min_correlation)
  source.matches.size == options.restarts and source.recurrences == found
}

spec fn recurs_enough(source: Source, options: Options) -> Bool {
  match options.required_restarts {
    some(required) => source.recurrences >= required
    none => source.recurrences >= 2 and 5 * source.recurrences >= 4 * options.restarts
  }
}

spec fn is_flagged_fairly(source: Source, source_count: Size) -> Bool {
  source.is_noise_like == is_within_cutoff(source.non_gaussianity(), source_count)
}

// It and is_strength_of are opaque so that the proofs that only move sources skip the arithmetic.
spec fn is_within_cutoff(score: F64, source_count: Size) -> Bool {
  opaque
  score <= 2.0 + 2.0 * F64(source_count).sqrt()
}

spec fn has_true_strength(source: Source) -> Bool {
  is_strength_of(source.strength(), source.weights)
}

spec fn is_strength_of(strength: F64, weights: [F64]) -> Bool {
  opaque
  length = matrix.length(weights)
  identical(strength, length) or 0.999999 * strength <= length < strength
}

spec fn has_true_score(source: Source) -> Bool {
  identical(source.non_gaussianity(), fast_ica.non_gaussianity(source.signal))
}

spec fn may_precede(earlier: Source, later: Source) -> Bool {
  earlier.strength() > later.strength()
    or (earlier.strength() == later.strength()
      and lean_to_first(earlier.weights) >= lean_to_first(later.weights))
}

spec fn follows_sign_convention(weights: [F64]) -> Bool {
  any at in 0..weights.size { matrix.is_leading(weights, at) and weights[at] >= 0.0 }
}
