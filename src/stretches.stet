// Cuts stretches out of a recording.

// Its first sample and the one after its last, counted from 0.
pub type Stretch = (Int, Int)

// Returns the positions that are in no stretch, in order. The time it takes doesn't grow with how
// much the stretches overlap.
pub fn kept_positions(sample_count: Size, stretches: [Stretch]) -> List<Size> {
  require stretches.all(((start, end)) => 0 <= start <= end <= sample_count)

  // For each position, the furthest end of a stretch that starts there.
  var ends = List.filled(sample_count, 0)
  for (start, end) in stretches {
    if start < end { ends[start] = max(ends[start], end) }
  }

  var kept = List<Size>(), skipped_until = 0
  for at, end in ends {
    skipped_until = max(skipped_until, end)
    if at >= skipped_until { kept.push(at) }
  }

  kept
}

pub fn samples_at(channels: [List<F64>], positions: [Size]) -> List<List<F64>> {
  channels.map(samples => positions.map(at => samples[at]))
}
