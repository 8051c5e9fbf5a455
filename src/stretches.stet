// Cuts stretches out of a recording.

// Its first sample and the one after its last, counted from 0.
pub type Stretch = (Int, Int)

pub spec fn is_skipped(stretches: [Stretch], at: Int) -> Bool {
  any (start, end) in stretches { start <= at < end }
}

// They rise, so none comes twice.
pub spec fn are_in_order(positions: [Size]) -> Bool {
  every index, at in positions {
    every earlier in 0..index { positions[earlier] < at }
  }
}

// Returns a stretch for each of these positions, which holds just that one.
pub fn of_moments(positions: [Size]) -> List<Stretch> {
  claim result.size == positions.size
  claim every index, at in positions { result[index] == (Int(at), at + 1) }

  positions.map(at => (Int(at), at + 1))
}

// Returns the channels without the samples that are in any stretch.
pub fn cut(channels: [List<F64>], stretches: [Stretch]) -> List<List<F64>> {
  require not channels.is_empty(), channels.all(samples => samples.size == channels[0].size)
  require stretches.all(((start, end)) => 0 <= start <= end <= channels[0].size)
  claim never panics

  spec kept = range_list(0, channels[0].size).filter(at => not is_skipped(stretches, at))
  claim result.size == channels.size and every channel, samples in result {
    samples.size == kept.size
      and every index, at in kept { identical(samples[index], channels[channel][at]) }
  }

  positions = kept_positions(channels[0].size, stretches)
  channels.map(samples => positions.map(at => samples[at]))
}

// Returns the positions that are in no stretch, in order. The time it takes doesn't grow with how
// much the stretches overlap.
pub fn kept_positions(sample_count: Size, stretches: [Stretch]) -> List<Size> {
  require stretches.all(((start, end)) => 0 <= start <= end <= sample_count)
  claim result == range_list(0, sample_count).filter(at => not is_skipped(stretches, at))

  // For each position, the furthest end of a stretch that starts there.
  var ends = List.filled(sample_count, 0)
  for index, (start, end) in stretches {
    invariant every (first, last) in stretches[..index] { first == last or ends[first] >= last }
    invariant every at, furthest in ends { furthest == 0 or stretches.has((at, furthest)) }

    if start < end { ends[start] = max(ends[start], end) }
  }

  var kept = List<Size>(), skipped_until = 0
  for at, end in ends {
    invariant every earlier in 0..at { ends[earlier] <= skipped_until }
    invariant skipped_until == 0 or any earlier in 0..at { ends[earlier] == skipped_until }

    // The claim holds for the positions so far.
    invariant kept == range_list(0, at).filter(each => not is_skipped(stretches, each))

    skipped_until = max(skipped_until, end)

    // A stretch that covers this position has started by now, and ends after it.
    prove is_skipped(stretches, at) == (at < skipped_until)
    if at >= skipped_until { kept.push(at) }
  }

  kept
}

// The rest is for proofs that compare two ways of cutting a recording.

pub spec fn kept_of(sample_count: Int, stretches: [Stretch]) -> [Int] {
  range_list(0, sample_count).filter(at => not is_skipped(stretches, at))
}

pub spec fn can_cut(channels: [List<F64>], stretches: [Stretch]) -> Bool {
  channels.size > 0
    and (every samples in channels { samples.size == channels[0].size })
    and every (start, end) in stretches { 0 <= start <= end <= channels[0].size }
}

pub proof fn moments_are_skipped(stretches: [Stretch], positions: [Size], sample_count: Size) {
  claim every at in 0..sample_count {
    is_skipped(stretches + of_moments(positions), at)
      == (is_skipped(stretches, at) or positions.has(at))
  }
}

// Only which samples are skipped matters, and not how the stretches are written.
pub proof fn same_cut(channels: [List<F64>], a: [Stretch], b: [Stretch]) {
  require can_cut(channels, a), can_cut(channels, b)
  require every at in 0..channels[0].size { is_skipped(a, at) == is_skipped(b, at) }
  claim identical(cut(channels, a), cut(channels, b))

  filter_same(
    range_list(0, channels[0].size),
    at => not is_skipped(a, at),
    at => not is_skipped(b, at),
  )
}

// `both` skips what `first` does, and also what `second` skips of the samples that are then left.
pub spec fn skips_both(both: [Stretch], first: [Stretch], second: [Stretch], count: Int) -> Bool {
  (every at in 0..count { is_skipped(both, at) or not is_skipped(first, at) })
    and every index, at in kept_of(count, first) {
      is_skipped(both, at) == is_skipped(second, index)
    }
}

pub proof fn cut_twice(
  channels: [List<F64>],
  first: [Stretch],
  second: [Stretch],
  both: [Stretch],
) {
  require can_cut(channels, first), can_cut(cut(channels, first), second), can_cut(channels, both)
  require skips_both(both, first, second, channels[0].size)
  claim identical(cut(cut(channels, first), second), cut(channels, both))

  kept_twice(channels[0].size, first, second, both)
}

proof fn kept_twice(count: Size, first: [Stretch], second: [Stretch], both: [Stretch]) {
  require skips_both(both, first, second, count)

  spec once = kept_of(count, first)
  claim kept_of(count, both).size == kept_of(once.size, second).size
  claim every index, at in kept_of(once.size, second) {
    kept_of(count, both).get(index) == once.get(at)
  }

  if count > 0 { kept_twice(count - 1, first, second, both) }
}
