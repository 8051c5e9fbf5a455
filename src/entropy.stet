// Estimates how spread out a signal's values are. Of all the ways to rotate independent sources,
// the sources themselves have the least entropy in total, whatever their shapes.

import math
import ./matrix

// The width of a histogram's bin, for a signal of variance 1.
const bin_width = 1.0 / 8.0

// Each bin's samples are shared among its neighbors like this. Otherwise a machine that rests at
// one level would gain or lose by whether that level happens to lie on the edge of a bin.
const blur = [1.0, 2.0, 3.0, 2.0, 1.0]

// Returns the entropy of a white signal's blurred histogram, in nats.
pub fn estimate(signal: [F64]) -> F64 {
  peak = matrix.peak(signal)
  var counts = List.filled(bin_of(peak, peak) + 1, 0.0)
  for sample in signal { counts[bin_of(sample, peak)] += 1.0 }

  total = math.sum(blur) * F64(signal.size)
  var shares = List.filled(counts.size + blur.size - 1, 0.0)
  for offset, weight in blur {
    matrix.add_scaled(edit shares[offset..offset + counts.size], weight / total, counts)
  }

  math.sum_of(shares, share => if share > 0.0 { -share * share.ln() } else { 0.0 })
}

fn bin_of(sample: F64, peak: F64) -> Int {
  ((sample + peak) / bin_width).to_int() else panic("a white signal is finite")
}
