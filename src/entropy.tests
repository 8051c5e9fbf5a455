import random
import ./helpers { bell_shaped }

// The entropy of the blur itself, which is all that a signal with one level has.
fn blur_entropy() -> F64 {
  blur.map(weight => -weight / 9.0 * (weight / 9.0).ln()).sum()
}

test "levels that are far apart add the entropy of their shares, wherever they lie" (shift: u8) {
  levels = [2.0, -0.5, -0.5, -0.5, -0.5].map(level => level + F64(shift) / 1000.0)
  of_shares = -0.2 * F64(0.2).ln() - 0.8 * F64(0.8).ln()
  expect estimate(levels).is_near(of_shares + blur_entropy(), 1e-12)
}

test "noise has a bell's entropy, in units of a bin" {
  var rng = random.new(1)
  bell = (math.tau * F64(1).exp()).sqrt().ln()
  expect estimate(bell_shaped(edit rng, 1, 50_000)[0]).is_near(bell - bin_width.ln(), 0.02)
}

test "a lone spike in a long recording has a bin" {
  var signal = List.filled(10_000, -0.01)
  signal[7] = each(99.99, -99.99)
  expect estimate(signal).is_near(blur_entropy(), 0.002)
}
