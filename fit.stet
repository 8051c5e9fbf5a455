// What a separation learned about the sensors, and how that's used on new samples.

part of unmix

// A moment's load is the sum of its signals' sizes, each times its source's largest weight if
// that's over 1. Within this limit, no signal, rebuilt sample or difference from a sample can
// overflow. A learned moment's load is at most max_magnitude times the square root of all the
// samples' count.
pub const max_load = 1e307

// What was learned, without any samples.
pub type Fit {
  // They're in the separation's order.
  pub readonly sources: List<LearnedSource>,
  pub readonly independent_channels: Size,
  pub readonly means: List<F64>,
  recipe: Recipe,
}
  // Anyone can forge a checksum, so reading checks all that `apply` relies on. Whatever numbers the
  // recipe and the directions hold, check_loads refuses the signals that aren't finite.
  where recipe.steps.size == independent_channels and independent_channels <= means.size,
    recipe.suits(means.size) and sources.size == recipe.signal_count(),
    means.all(mean => mean.abs() <= max_load),
    sources.all(source => source.suits(means.size, sources.size))

Fit is Equal
Fit is Bytes

fn LearnedSource.suits(self, channel_count: Size, source_count: Size) -> Bool {
  @weights.size == channel_count
    and @direction.size == source_count
    and are_finite(@weights)
    and lean_to_first(@weights).is_finite()
    and @tied_length.is_finite()
    and @score.is_finite()
    and not @matches.is_empty()
    and @matches.all(correlation => 0.0 <= correlation <= 1.0)
}

pub fn Separation.fit(self) -> Fit {
  claim holds_fit(self, result)

  Fit {
    sources: @sources.map(source => source.learned()),
    independent_channels: @independent_channels,
    means: @means,
    recipe: @recipe,
  }
}

// The channels that the signals are made from, counted from 0. No other has any effect on them.
pub fn Fit.channels_read(self) -> List<Size> {
  claim stretches.are_in_order(result)
  claim every channel in result { channel < @means.size }

  @recipe.channels_read(@means.size)
}

// Separates new samples from the same sensors, in the same order, and learns nothing from them.
// Only the result's signals, `discarded` and `sample_count` are about these samples. No glitches
// are looked for.
pub fn Fit.apply(self, channels: [List<F64>]) -> Separation fails InputError {
  spec is_valid = is_recording(channels) and channels.size == @means.size

  claim if is_valid { succeeds or fails :too_far(_) } else { fails }
  claim if succeeds {
    holds_fit(result, self) and result.sample_count == channels[0].size
  }

  claim if succeeds {
    has_signals_of(result, self, channels) and result.glitches.is_empty()
  }

  if channels.size != @means.size { fail :wrong_channel_count(@means.size) }
  check_channels(channels)

  var separation = @cover(channels, discarded: @means.map(_ => 0.0), found: [])
  separation.discarded = List.filled_by(channels.size, channel => {
    rms_difference(separation.rebuilt_channel(channel, []), channels[channel])
  })

  separation
}

// Gives each source its signal for these channels, which have been checked. `found` is the
// glitches to list.
fn Fit.cover(self, channels: [List<F64>], discarded: [F64], found: [Size]) -> Separation
    fails InputError {
  claim succeeds or fails :too_far(_)
  claim if succeeds {
    holds_fit(result, self) and result.sample_count == channels[0].size
  }

  claim if succeeds {
    identical(result.discarded, discarded) and result.glitches == found
  }

  claim if succeeds { has_signals_of(result, self, channels) }

  white = @recipe.follow(channels)
  sources = @sources.map(source => source.with_signal(matrix.blend(source.direction, white)))
  sample_count = channels[0].size
  check_loads(sources, sample_count)
  Separation {
    sources,
    independent_channels: @independent_channels,
    means: @means,
    discarded,
    sample_count,
    glitches: found,
    recipe: @recipe,
  }
}

// Each moment is judged alone, so that how a recording is split doesn't decide what's refused.
fn check_loads(sources: [Source], sample_count: Size) fails InputError {
  var loads = List.filled(sample_count, 0.0)
  for source in sources {
    gain = max(1.0, matrix.peak(source.weights))
    for at, sample in source.signal { loads[at] += gain * sample.abs() }
  }

  // A signal that has overflowed may be a NaN.
  if loads.find_where(load => load.is_nan() or load > max_load) is some(at) { fail :too_far(at) }
}

// The root mean square of the differences. They're scaled first, so that they can be squared.
fn rms_difference(take rebuilt: List<F64>, original: [F64]) -> F64 {
  var differences = rebuilt
  matrix.add_scaled(edit differences, -1.0, original)
  peak = matrix.peak(differences)
  if peak == 0.0 { return 0.0 }
  peak * (math.sum_of(differences, each => (each / peak).powi(2)) / F64(original.size)).sqrt()
}

pub type ReadError = wrong_size | damaged | not_a_fit

ReadError is Shown {
  fn text(self) -> Text {
    match self {
      :wrong_size =>
        "the bytes are cut short, have something added or don't start as a saved fit does"
      :damaged => "the saved fit is damaged, since its checksum doesn't match"
      :not_a_fit => "the bytes don't hold a fit that this version can use"
    }
  }
}

// Their size depends on the numbers of channels and restarts, and not on the recording's length.
pub fn Fit.to_bytes(self) -> List<u8> { envelope.wrap(bytes.encode(self)) }

pub fn Fit.from_bytes(saved: [u8]) -> Fit fails ReadError {
  claim never panics
  claim terminates

  contents = envelope.unwrap(saved) catch damage {
    match damage {
      :wrong_size => fail ReadError.wrong_size
      :wrong_checksum => fail ReadError.damaged
    }
  }

  bytes.try_decode<Fit>(contents) else fail ReadError.not_a_fit
}

// The claims above are written in terms of these definitions.

// All that the fit has learned is in the separation, unchanged and in the same order.
spec fn holds_fit(separation: Separation, fit: Fit) -> Bool {
  identical(separation.means, fit.means)
    and identical(separation.recipe, fit.recipe)
    and separation.independent_channels == fit.independent_channels
    and separation.sources.size == fit.sources.size
    and every at, source in separation.sources { is_same_source(source, fit.sources[at]) }
}

// Each sample of each signal depends only on the fit, and on the channels at that moment.
spec fn has_signals_of(separation: Separation, fit: Fit, channels: [List<F64>]) -> Bool {
  separation.sources.size == fit.sources.size and every index, source in separation.sources {
    every at, sample in source.signal {
      white = recipe.white_moment(fit.recipe, matrix.column_of(channels, at))
      identical(sample, matrix.weighted_sum(0.0, fit.sources[index].direction, white))
    }
  }
}
