// The sources of one recording, and how its channels are rebuilt from them.

part of unmix

pub type Separation {
  // The strongest comes first.
  pub readonly sources: List<Source>,
  pub readonly independent_channels: Size,
  pub readonly means: List<F64>,

  // For each channel, the root mean square of the part that wasn't retained. Skipped samples and
  // glitches don't count.
  pub readonly discarded: List<F64>,
  pub readonly sample_count: Size,

  // The moments that were beyond glitch_limit, by their places in the whole recording, in order.
  pub readonly glitches: List<Size>,
  recipe: Recipe,
}
  // A proof can't follow the numerics, so these are checked whenever a Separation is made.
  where are_finite(means) and are_finite(discarded) and discarded.size == means.size,
    sources.all(source => source.weights.size == means.size),
    sources.all(source => source.signal.size == sample_count and source.is_finite())

Separation is Equal

pub data NoSuchSource { index: Int }

NoSuchSource is Shown {
  fn text(self) -> Text { "there's no source {@index}" }
}

// Rebuilds the channels from all of the sources but those at these indexes. With no indexes, it
// gives the retained data, which is the original channels less what was discarded.
pub fn Separation.without(self, unwanted: [Int]) -> List<List<F64>> fails NoSuchSource {
  claim fails == unwanted.any(index => index < 0 or index >= @sources.size)
  claim if succeeds {
    result.size == @means.size and every samples in result { samples.size == @sample_count }
  }

  claim if succeeds {
    every channel, samples in result {
      every at, sample in samples {
        identical(sample, sum_of_kept(@sources, unwanted, channel, at) + @means[channel])
      }
    }
  }

  for index in unwanted {
    if not (0 <= index < @sources.size) { fail NoSuchSource { index } }
  }

  List.filled_by(@means.size, channel => @rebuilt_channel(channel, unwanted))
}

fn Separation.rebuilt_channel(self, channel: Size, unwanted: [Int]) -> List<F64> {
  require channel < @means.size
  claim result.size == @sample_count
  claim every at, sample in result {
    identical(sample, sum_of_kept(@sources, unwanted, channel, at) + @means[channel])
  }

  var samples = List.filled(@sample_count, 0.0)
  for index, source in @sources {
    invariant every at, sample in samples {
      identical(sample, sum_of_kept(@sources[..index], unwanted, channel, at))
    }

    if unwanted.has(index) { continue }
    matrix.add_scaled(edit samples, source.weights[channel], source.signal)
  }

  // The mean comes last, so that a large one rounds each sample only once.
  for edit sample in samples { sample += @means[channel] }
  samples
}

// The claims above are written in terms of these definitions.

// What the sources that aren't unwanted add to one sample of one channel.
spec fn sum_of_kept(sources: [Source], unwanted: [Int], channel: Int, at: Int) -> F64 {
  last = sources.last() else return 0.0
  index = sources.size - 1
  earlier = sum_of_kept(sources[..index], unwanted, channel, at)
  if unwanted.has(index) { return earlier }
  earlier + (last.weights.get(channel) else F64.nan()) * (last.signal.get(at) else F64.nan())
}
