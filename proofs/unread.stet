part of unmix

// Two recordings that agree in the channels that a fit lists get the same signals, whatever is in
// the others.
pub proof fn unlisted_channels_do_not_matter(fit: Fit, a: [List<F64>], b: [List<F64>]) {
  require a.size == fit.means.size and b.size == fit.means.size
  require every channel in fit.channels_read() { identical(a[channel], b[channel]) }

  claim if fit.apply(a) returns first and fit.apply(b) returns second {
    every index in 0..fit.sources.size {
      every at in 0..min(first.sample_count, second.sample_count) {
        identical(first.sources[index].signal[at], second.sources[index].signal[at])
      }
    }
  }

  if fit.apply(a) returns first and fit.apply(b) returns second {
    prove every at in 0..min(first.sample_count, second.sample_count) {
      identical(
        recipe.white_moment(fit.recipe, matrix.column_of(a, at)),
        recipe.white_moment(fit.recipe, matrix.column_of(b, at)),
      )
    } by {
      recipe.only_read_channels_matter(fit.recipe, matrix.column_of(a, at), matrix.column_of(b, at))
    }
  }
}
