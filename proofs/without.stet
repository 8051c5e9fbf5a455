part of unmix

// Nothing of a source that's left out reaches a rebuilt channel, since any other could stand in its
// place. Nor does it matter in what order the unwanted sources are named, or how often.
pub proof fn only_kept_sources_matter(
  a: Separation,
  b: Separation,
  unwanted: [Int],
  also_unwanted: [Int],
) {
  require identical(a.means, b.means), a.sample_count == b.sample_count
  require keep_the_same(a.sources, b.sources, unwanted, also_unwanted)

  claim if a.without(unwanted) returns first and b.without(also_unwanted) returns second {
    every channel in 0..a.means.size {
      every at in 0..a.sample_count { identical(first[channel][at], second[channel][at]) }
    }
  }
}

spec fn keep_the_same(a: [Source], b: [Source], unwanted: [Int], also_unwanted: [Int]) -> Bool {
  a.size == b.size and every index in 0..a.size {
    unwanted.has(index) == also_unwanted.has(index)
      and (unwanted.has(index) or identical(a[index], b[index]))
  }
}
