// Finds the moments at which some channel is too many standard deviations from its mean.

import ./stretches { are_in_order }
import ./whitening

// It's a number of standard deviations.
pub type Limit = F64 where it >= 3.0 and it.is_finite()

// Returns the glitches' positions, in order. The channels have to be finite and of one length.
pub fn find(channels: [List<F64>], limit: Limit) -> List<Size> {
  require not channels.is_empty()
  claim terminates
  claim are_in_order(result) and every at in result { at < channels[0].size }

  moments: List<Size> = List.filled_by(channels[0].size, at => at)
  var is_glitch = List.filled(moments.size, false), left = copy moments

  // A huge glitch can hide a smaller one, so the moments that are left are judged again.
  while not left.is_empty() {
    decreases left.size

    for samples in channels {
      scores = whitening.standardized(left.map(at => samples[at])) else continue
      for index, score in scores {
        if score.abs() > limit { is_glitch[left[index]] = true }
      }
    }

    judged = left.size
    left.retain(at => not is_glitch[at])
    if left.size == judged { break }
  }

  moments.filter(at => is_glitch[at])
}
