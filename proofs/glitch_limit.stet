part of unmix

// A glitch limit teaches exactly what skipping the listed moments does, however those stretches are
// written.
pub proof fn glitches_are_like_skipping(
  channels: [List<F64>],
  rng: random.Rng,
  options: Options,
  by_hand: List<Stretch>,
) {
  spec no_limit = Options { ..options, skipped: by_hand, glitch_limit: none }

  claim if separated_by(channels, rng, options) returns finding
      and separated_by(channels, rng, no_limit) returns skipping
      and also_skips(by_hand, options.skipped, finding.glitches, channels[0].size) {
    identical(finding.fit(), skipping.fit()) and identical(finding.discarded, skipping.discarded)
  }

  if separated_by(channels, rng, options) returns finding
      and separated_by(channels, rng, no_limit) succeeds
      and also_skips(by_hand, options.skipped, finding.glitches, channels[0].size) {
    stretches.moments_are_skipped(options.skipped, finding.glitches, channels[0].size)
    stretches.same_cut(channels, options.skipped + stretches.of_moments(finding.glitches), by_hand)
  }
}

spec fn also_skips(by_hand: [Stretch], skipped: [Stretch], found: [Size], count: Int) -> Bool {
  every at in 0..count {
    stretches.is_skipped(by_hand, at) == (stretches.is_skipped(skipped, at) or found.has(at))
  }
}
