// Which recordings and stretches are accepted, and the reasons that the others are refused.

part of unmix

// A rebuilt sample can exceed its channel's peak by the square root of the number of samples, and
// this leaves room for that in an F64.
pub const max_magnitude = 1e300

// Channels, samples and stretches are numbered from 0.
pub type InputError =
  | no_samples
  | uneven_channel(channel: Size)
  | bad_sample(channel: Size, sample: Size)
  | too_few_restarts
  | backward_stretch(stretch: Size)
  | stretch_outside(stretch: Size)
  | all_skipped
  | wrong_channel_count(expected: Size)
  | too_far(sample: Size)
  | all_glitches

InputError is Shown {
  fn text(self) -> Text {
    match self {
      :no_samples => "there are no samples to separate"
      :uneven_channel(channel) => "channel {channel} isn't as long as channel 0"
      :bad_sample(channel, sample) =>
        "sample {sample} of channel {channel} isn't a number within ±{max_magnitude}"
      :too_few_restarts => "required_restarts is more than restarts"
      :backward_stretch(stretch) => "skipped stretch {stretch} ends before it starts"
      :stretch_outside(stretch) => "skipped stretch {stretch} reaches outside the recording"
      :all_skipped => "every sample is skipped, so there's nothing to learn from"
      :wrong_channel_count(expected) =>
        "the fit needs exactly {expected.with_noun("channel", "channels")}"
      :too_far(sample) => "sample {sample} is so far from the learned ones that it could overflow"
      :all_glitches => "every moment is a glitch or is skipped, so there's nothing to learn from"
    }
  }
}

fn check_input(channels: [List<F64>], options: Options) fails InputError {
  check_channels(channels)
  if options.required_restarts is some(required) and required > options.restarts {
    fail :too_few_restarts
  }

  check_stretches(options.skipped, channels[0].size)
}

fn check_channels(channels: [List<F64>]) fails InputError {
  claim succeeds == is_recording(channels)

  if channels.all(samples => samples.is_empty()) { fail :no_samples }
  for channel, samples in channels {
    if samples.size != channels[0].size { fail :uneven_channel(channel) }
    if samples.find_where(sample => not is_usable(sample)) is some(at) {
      fail :bad_sample(channel, at)
    }
  }
}

fn check_stretches(skipped: [Stretch], sample_count: Size) fails InputError {
  claim succeeds == every (start, end) in skipped { 0 <= start <= end <= sample_count }

  for index, (start, end) in skipped {
    if end < start { fail :backward_stretch(index) }
    if start < 0 or end > sample_count { fail :stretch_outside(index) }
  }
}

// It's false for a NaN.
fn is_usable(sample: F64) -> Bool { sample.abs() <= max_magnitude }

// The claims above are written in terms of these definitions.

spec fn is_recording(channels: [List<F64>]) -> Bool {
  channels.size > 0 and every samples in channels {
    samples.size > 0
      and samples.size == channels[0].size
      and every sample in samples { -1e300 <= sample <= 1e300 }
  }
}

spec fn can_skip(skipped: [Stretch], sample_count: Int) -> Bool {
  (every (start, end) in skipped { 0 <= start <= end <= sample_count })
    and any at in 0..sample_count { not stretches.is_skipped(skipped, at) }
}
