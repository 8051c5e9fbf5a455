part of unmix

// Nothing of a source that's left out reaches a rebuilt channel, since any other could stand in its
// place. Nor does it matter in what order the unwanted sources are named, or how often.
pub proof fn only_kept_sources_matter(
  a: Separation,
  b: Separation,
  unwanted: [Int],
  also_unwanted: [Int],
) {
  require identical(a.means, b.means), a.sample_count == b.sample_count
  require keep_the_same(a.sources, b.sources, unwanted, also_unwanted)

  claim if a.without(unwanted) returns first and b.without(also_unwanted) returns second {
    every channel in 0..a.means.size {
      every at in 0..a.sample_count { identical(first[channel][at], second[channel][at]) }
    }
  }

  prove every channel in 0..a.means.size {
    every at in 0..a.sample_count {
      identical(
        sum_of_kept(a.sources, unwanted, channel, at),
        sum_of_kept(b.sources, also_unwanted, channel, at),
      )
    }
  } by {
    same_sum(a.sources, b.sources, unwanted, also_unwanted, channel, at)
  }
}

spec fn keep_the_same(a: [Source], b: [Source], unwanted: [Int], also_unwanted: [Int]) -> Bool {
  a.size == b.size and every index in 0..a.size {
    unwanted.has(index) == also_unwanted.has(index)
      and (unwanted.has(index) or identical(a[index], b[index]))
  }
}

proof fn same_sum(
  a: [Source],
  b: [Source],
  unwanted: [Int],
  also_unwanted: [Int],
  channel: Int,
  at: Int,
) {
  require keep_the_same(a, b, unwanted, also_unwanted)
  claim identical(sum_of_kept(a, unwanted, channel, at), sum_of_kept(b, also_unwanted, channel, at))

  if a.size > 0 {
    same_sum(a[..a.size - 1], b[..b.size - 1], unwanted, also_unwanted, channel, at)
  }
}
