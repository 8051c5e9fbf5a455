// Recovers independent sources from several channels that each hold a different blend of them, by
// FastICA, and rates each source by how often it recurs across restarts and how unlike noise it is.

pub module

part convention
part fit
part input
part learning
part options
part rating
part separation
part source
part proofs/blocks
part proofs/glitch_limit
part proofs/saving
part proofs/skipping
part proofs/unread
part proofs/without

import bytes { Bytes }
import math
import parallel
import random
import ./src/envelope
import ./src/fast_ica
import ./src/glitches
import ./src/matrix { Matrix }
import ./src/recipe { Recipe }
import ./src/restart
import ./src/stability
import ./src/stretches
import ./src/timing { Timing }
import ./src/whitening { Whitened }

// Each channel is one sensor's samples, taken at the same times as the others'. The same channels
// and the same random numbers give the same answer.
pub fn separate(
  channels: [List<F64>],
  edit rng: random.Rng,
  options: Options = Options {},
) -> Separation fails InputError {
  spec is_valid = is_recording(channels)
    and (options.required_restarts else 1) <= options.restarts
    and can_skip(options.skipped, channels[0].size)

  claim if is_valid {
    left_out = options.skipped + stretches.of_moments(find_glitches(channels, options))
    if can_skip(left_out, channels[0].size) {
      succeeds or (fails :too_far(_) and not are_empty(left_out))
    } else {
      fails :all_glitches
    }
  } else {
    fails
  }

  claim if succeeds { result.glitches == find_glitches(channels, options) }
  claim if succeeds {
    are_listed_fairly(result.glitches, options.skipped, channels[0].size)
  }

  claim if succeeds and options.glitch_limit is none { result.glitches.is_empty() }
  claim if succeeds {
    result.independent_channels <= channels.size
      and result.sources.size
        == min(result.independent_channels, options.max_sources else channels.size)
  }

  claim if succeeds {
    every source in result.sources { is_rated_fairly(source, result.sources, options) }
  }

  claim if succeeds {
    every source in result.sources { is_flagged_fairly(source, result.sources.size) }
  }

  // Nobody is told to rely on noise that could be any blend with other noise.
  claim if succeeds {
    every at, source in result.sources {
      every other_at, other in result.sources {
        at == other_at or not (source.is_reliable and source.is_noise_like and other.is_noise_like)
      }
    }
  }

  claim if succeeds {
    every source in result.sources { follows_sign_convention(source.weights) }
  }

  claim if succeeds {
    every source in result.sources { has_true_strength(source) }
  }

  claim if succeeds {
    every at in 1..result.sources.size { may_precede(result.sources[at - 1], result.sources[at]) }
  }

  claim if succeeds {
    result.means.size == channels.size and result.sample_count == channels[0].size
  }

  claim if succeeds and are_empty(options.skipped) and result.glitches.is_empty() {
    every source in result.sources { has_true_score(source) }
  }

  // What's learned comes from the samples that are neither skipped nor glitches, and from no
  // others.
  claim if succeeds {
    kept = stretches.cut(channels, options.skipped + stretches.of_moments(result.glitches))
    alone = learned_from(kept, old rng, Options { ..options, skipped: [], glitch_limit: none })
    identical(result.fit(), alone.fit()) and identical(result.discarded, alone.discarded)
  }

  check_input(channels, options)
  found = find_glitches(channels, options)
  left_out = options.skipped + stretches.of_moments(found)

  // With nothing to leave out, learning gives the whole signals. That saves copying the recording
  // and making them again.
  if left_out.all(((start, end)) => start == end) {
    proof nothing_is_left_out(channels, options.skipped, found)
    return learn(channels, edit rng, options.for_learning())
  }

  kept = stretches.cut(channels, left_out)
  if kept[0].is_empty() {
    fail if found.is_empty() { :all_skipped } else { :all_glitches }
  }

  learn(kept, edit rng, options.for_learning()).extended_to(channels, found)
}

// What's in a skipped stretch mustn't change what's learned, so it's cut out before any is judged.
fn find_glitches(channels: [List<F64>], options: Options) -> List<Size> {
  require not channels.is_empty()
  claim if options.glitch_limit is none { result.is_empty() }
  claim are_listed_fairly(result, options.skipped, channels[0].size)

  limit = options.glitch_limit else return []
  places = stretches.kept_positions(channels[0].size, options.skipped)
  glitches.find(stretches.cut(channels, options.skipped), limit).map(index => places[index])
}

// Gives sources that were learned from some of a recording their signals for all of it. `found` is
// the glitches to list.
fn Separation.extended_to(self, channels: [List<F64>], found: [Size]) -> Separation
    fails InputError {
  claim succeeds or fails :too_far(_)
  claim if succeeds {
    result.sample_count == channels[0].size and result.glitches == found
  }

  claim if succeeds {
    identical(result.fit(), @fit()) and identical(result.discarded, @discarded)
  }

  claim if succeeds { holds_fit(result, @fit()) }
  claim if succeeds {
    result.sources.count(each => each.is_noise_like) == @sources.count(each => each.is_noise_like)
  }

  @fit().cover(channels, @discarded, found)
}

proof fn nothing_is_left_out(channels: [List<F64>], skipped: [Stretch], found: [Size]) {
  spec left_out = skipped + stretches.of_moments(found)

  require stretches.can_cut(channels, left_out), are_empty(left_out)
  require left_out.size <= Size.max_items()

  claim found.is_empty() and identical(stretches.cut(channels, left_out), channels)

  prove found.is_empty() or left_out[skipped.size].1 == found[0] + 1
}

// The claims above are written in terms of these definitions.

spec fn are_empty(skipped: [Stretch]) -> Bool {
  every (start, end) in skipped { start == end }
}

spec fn are_listed_fairly(found: [Size], skipped: [Stretch], sample_count: Int) -> Bool {
  stretches.are_in_order(found)
    and every at in found { at < sample_count and not stretches.is_skipped(skipped, at) }
}

// A claim can't make a call that edits its random numbers, so these two use a copy of them.

fn separated_by(channels: [List<F64>], rng: random.Rng, options: Options) -> Separation
    fails InputError {
  var own = copy rng
  separate(channels, edit own, options)
}

fn learned_from(channels: [List<F64>], rng: random.Rng, options: Options) -> Separation {
  var own = copy rng
  learn(channels, edit own, options)
}
