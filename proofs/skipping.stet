part of unmix

// Two recordings that differ only in their skipped stretches teach exactly the same.
pub proof fn skipped_samples_teach_nothing(
  a: [List<F64>],
  b: [List<F64>],
  rng: random.Rng,
  options: Options,
) {
  require differ_only_in(a, b, options.skipped)

  claim if separated_by(a, rng, options) returns first
      and separated_by(b, rng, options) returns second {
    identical(first.fit(), second.fit()) and identical(first.discarded, second.discarded)
  }

  prove if is_recording(a) and can_skip(options.skipped, a[0].size) {
    identical(stretches.cut(a, options.skipped), stretches.cut(b, options.skipped))
  }

  if separated_by(a, rng, options) returns first and separated_by(b, rng, options) returns second {
    prove first.glitches == second.glitches
    left_out = options.skipped + stretches.of_moments(first.glitches)
    prove identical(stretches.cut(a, left_out), stretches.cut(b, left_out))
  }
}

// Skipping stretches teaches exactly what cutting them out does.
pub proof fn skipping_is_like_cutting(channels: [List<F64>], rng: random.Rng, options: Options) {
  claim if separated_by(channels, rng, options) returns skipping {
    kept = stretches.cut(channels, options.skipped)
    if separated_by(kept, rng, Options { ..options, skipped: [] }) returns cutting {
      identical(skipping.fit(), cutting.fit()) and identical(skipping.discarded, cutting.discarded)
    }
  }

  if separated_by(channels, rng, options) returns skipping {
    kept = stretches.cut(channels, options.skipped)
    if separated_by(kept, rng, Options { ..options, skipped: [] }) returns cutting {
      cutting_first_leaves_the_same(channels, options, skipping.glitches, cutting.glitches)
    }
  }
}

// The same moments are glitches whether the stretches are skipped or cut out, though their places
// differ.
proof fn cutting_first_leaves_the_same(
  channels: [List<F64>],
  options: Options,
  in_whole: [Size],
  in_kept: [Size],
) {
  require is_recording(channels), can_skip(options.skipped, channels[0].size)

  spec kept = stretches.cut(channels, options.skipped)
  spec both = options.skipped + stretches.of_moments(in_whole)

  require find_glitches(channels, options) == in_whole
  require find_glitches(kept, Options { ..options, skipped: [] }) == in_kept
  require both.size <= Size.max_items()

  claim identical(stretches.cut(kept, stretches.of_moments(in_kept)), stretches.cut(channels, both))

  places = stretches.kept_of(channels[0].size, options.skipped)
  filter_all(range_list(0, kept[0].size), at => not stretches.is_skipped([], at))
  prove in_whole.size == in_kept.size
    and every index, at in in_kept { in_whole[index] == places[at] }
  prove every index, at in places { in_whole.has(at) == in_kept.has(index) }
  stretches.cut_twice(channels, options.skipped, stretches.of_moments(in_kept), both)
}

spec fn differ_only_in(a: [List<F64>], b: [List<F64>], skipped: [Stretch]) -> Bool {
  a.size == b.size and every channel, samples in a {
    samples.size == b[channel].size and every at, sample in samples {
      stretches.is_skipped(skipped, at) or identical(sample, b[channel][at])
    }
  }
}
