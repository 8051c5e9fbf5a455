// Cuts stretches out of a recording.

// Its first sample and the one after its last, counted from 0.
pub type Stretch = (Int, Int)

pub spec fn is_skipped(stretches: [Stretch], at: Int) -> Bool {
  any (start, end) in stretches { start <= at < end }
}

// Returns a stretch for each of these positions, which holds just that one.
pub fn of_moments(positions: [Size]) -> List<Stretch> { positions.map(at => (Int(at), at + 1)) }

// Returns the channels without the samples that are in any stretch.
pub fn cut(channels: [List<F64>], stretches: [Stretch]) -> List<List<F64>> {
  require not channels.is_empty(), channels.all(samples => samples.size == channels[0].size)
  require stretches.all(((start, end)) => 0 <= start <= end <= channels[0].size)
  claim never panics

  spec kept = range_list(0, channels[0].size).filter(at => not is_skipped(stretches, at))
  claim result.size == channels.size and every channel, samples in result {
    samples.size == kept.size
      and every index, at in kept { identical(samples[index], channels[channel][at]) }
  }

  positions = kept_positions(channels[0].size, stretches)
  channels.map(samples => positions.map(at => samples[at]))
}

// Returns the positions that are in no stretch, in order. The time it takes doesn't grow with how
// much the stretches overlap.
pub fn kept_positions(sample_count: Size, stretches: [Stretch]) -> List<Size> {
  require stretches.all(((start, end)) => 0 <= start <= end <= sample_count)
  claim result == range_list(0, sample_count).filter(at => not is_skipped(stretches, at))

  // For each position, the furthest end of a stretch that starts there.
  var ends = List.filled(sample_count, 0)
  for index, (start, end) in stretches {
    invariant every (first, last) in stretches[..index] { first == last or ends[first] >= last }
    invariant every at, furthest in ends { furthest == 0 or stretches.has((at, furthest)) }

    if start < end { ends[start] = max(ends[start], end) }
  }

  var kept = List<Size>(), skipped_until = 0
  for at, end in ends {
    invariant every earlier in 0..at { ends[earlier] <= skipped_until }
    invariant skipped_until == 0 or any earlier in 0..at { ends[earlier] == skipped_until }
    invariant kept == range_list(0, at).filter(each => not is_skipped(stretches, each))

    skipped_until = max(skipped_until, end)

    // A stretch that covers this position has started by now, and ends after it.
    prove is_skipped(stretches, at) == (at < skipped_until)
    if at >= skipped_until { kept.push(at) }
  }

  kept
}
