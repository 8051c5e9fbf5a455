import math { tau }
import random
import ./helpers { Rows, bell_shaped, dot, mix, rows_are_near, turning }

fn Timing.is_near(self, other: Timing) -> Bool {
  every at, each in @correlations { rows_are_near(each, other.correlations[at], 1e-9) }
}

// Each has a whole number of cycles, so they're exactly white.
fn tones(cycles: [F64]) -> Rows {
  cycles.map(
    count => List.filled_by(1000, at => F64(2).sqrt() * (tau * count * F64(at) / 1000.0).sin())
  )
}

test "a correlation is with the samples that come later, around the recording's end" {
  var rng = random.new(1)
  size = each(1, 2, 5, block_size, 2 * block_size + 1)
  signals = bell_shaped(edit rng, 2, size)
  for index, found in Timing(signals).correlations {
    later = signals.map(signal => List.filled_by(size, at => signal[(at + delays[index]) % size]))
    expect rows_are_near(found, signals.map(a => later.map(b => dot(a, b) / F64(size))), 1e-12)
  }
}

test "the timing of blends is what their samples give" (seed: u16) {
  var rng = random.new(seed)
  (signals, directions) = (bell_shaped(edit rng, 3, 30), bell_shaped(edit rng, 2, 3))
  expect Timing(signals).of_blends(directions).is_near(Timing(mix(directions, signals)))
}

test "a turn gives the timing of the turned signals" (seed: u16) {
  var rng = random.new(seed)
  (signals, angle) = (bell_shaped(edit rng, 3, 30), rng.normal())
  var timing = Timing(signals)
  timing.turn(0, 1, angle.cos(), angle.sin())
  expect timing.is_near(Timing(mix(turning(angle), signals[..2]) + signals[2..]))
}

test "tones aren't linked but their blends are, and the best turn undoes the blending" {
  pure = tones(each([132.0, 75.0], [125.0, 375.0], [2.0, 3.0], [100.0, 101.0]))
  expect Timing(pure).total_link() < 1e-9

  angle = each(-0.7, -0.2, 0.3, 0.78)
  blended = Timing(mix(turning(angle), pure))
  expect blended.link(0, 1) > faint_link and blended.total_link().is_near(blended.link(1, 0), 1e-12)
  expect blended.best_turn(0, 1) is some(best) and best.is_near(-angle, 1e-9)
}

test "an echo is a link, whichever signal has it" {
  var rng = random.new(1)
  sound = bell_shaped(edit rng, 1, 10_000)[0]
  timing = Timing([sound, sound[5..] + sound[..5]])
  expect timing.link(0, 1) == timing.link(1, 0) and timing.link(0, 1).is_near(0.19, 0.01)
}

test "white noise has no link, and no turn is best" {
  var rng = random.new(each(0..5))
  timing = Timing(bell_shaped(edit rng, 2, 4000))
  expect timing.link(0, 1) < faint_link and timing.best_turn(0, 1) is none
}

expect Timing([]).of_blends([]).total_link() == 0.0
