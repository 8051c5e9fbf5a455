part of unmix

// A moment gets the same signals and cleaned samples wherever it is, and whatever comes with it. So
// it doesn't matter how a recording is split into blocks.
pub proof fn blocks_do_not_matter(
  fit: Fit,
  a: [List<F64>],
  in_a: Int,
  b: [List<F64>],
  in_b: Int,
  unwanted: [Int],
) {
  require is_same_moment(a, in_a, b, in_b)

  claim if fit.apply(a) returns first and fit.apply(b) returns second {
    every index in 0..fit.sources.size {
      identical(first.sources[index].signal[in_a], second.sources[index].signal[in_b])
    }
  }

  claim if fit.apply(a) returns first and fit.apply(b) returns second {
    if first.without(unwanted) returns cleaned_a and second.without(unwanted) returns cleaned_b {
      is_same_moment(cleaned_a, in_a, cleaned_b, in_b)
    }
  }

  prove identical(matrix.column_of(a, in_a), matrix.column_of(b, in_b))

  if fit.apply(a) returns first and fit.apply(b) returns second {
    prove every channel in 0..fit.means.size {
      identical(
        sum_of_kept(first.sources, unwanted, channel, in_a),
        sum_of_kept(second.sources, unwanted, channel, in_b),
      )
    } by {
      same_sum_of_kept(first.sources, in_a, second.sources, in_b, unwanted, channel)
    }
  }
}

proof fn same_sum_of_kept(
  a: [Source],
  in_a: Int,
  b: [Source],
  in_b: Int,
  unwanted: [Int],
  channel: Int,
) {
  require a.size == b.size and every index in 0..a.size {
    identical(a[index].weights, b[index].weights)
      and identical(a[index].signal.get(in_a), b[index].signal.get(in_b))
  }

  claim identical(sum_of_kept(a, unwanted, channel, in_a), sum_of_kept(b, unwanted, channel, in_b))
}

spec fn is_same_moment(a: [List<F64>], in_a: Int, b: [List<F64>], in_b: Int) -> Bool {
  a.size == b.size and every channel in 0..a.size {
    0 <= in_a < a[channel].size
      and 0 <= in_b < b[channel].size
      and identical(a[channel][in_a], b[channel][in_b])
  }
}
