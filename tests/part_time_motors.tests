// Checks from outside the package that machines which vibrate for part of the time are recovered.

import math
import random
import unmix { Separation }
import ../src/helpers { Rows, correlation, heard_anyhow, mix, two_sensors }
import ./separating { check_recovered, separated, signals_of }

const length = 8000

// In radians a sample. None is a simple multiple of another, so the motors aren't in step.
const speeds = [0.83, 0.47, 0.293, 1.131]

type Shape = sine | square | sawtooth
type Percent = Int where 10 <= it <= 90
type Several = Int where 2 <= it <= 4

fn Shape.at(self, angle: F64) -> F64 {
  match self {
    :sine => angle.sin()
    :square => if angle.sin() >= 0.0 { 1.0 } else { -1.0 }
    :sawtooth => 2.0 * (angle / math.tau).floor_mod(1.0) - 1.0
  }
}

fn regular_motor(shape: Shape, speed: F64, on_for: Int, period: Int) -> List<F64> {
  List.filled_by(length, at => if at % period < on_for { shape.at(speed * F64(at)) } else { 0.0 })
}

// Its spells on and off are irregular.
fn motor(shape: Shape, speed: F64, percent_on: Percent, edit rng: random.Rng) -> List<F64> {
  var samples = List<F64>(), is_on = rng.chance(0.5)
  while samples.size < length {
    percent = if is_on { percent_on } else { 100 - percent_on }
    for _ in 0..percent * (150 + rng.below(301)) / 100 {
      samples.push(if is_on { shape.at(speed * F64(samples.size)) } else { 0.0 })
    }

    is_on = not is_on
  }

  samples[..length]
}

fn check_motors(motors: Rows, separation: Separation) {
  check_recovered(motors, separation, closely: 0.98)
  expect separation.sources.all(source => not source.is_noise_like)
}

test "two motors that each run 60% of the time are told apart" {
  (a, b) = (regular_motor(:sine, 0.83, 600, 1000), regular_motor(:sine, 0.47, 780, 1300))
  separation = separated(mix(two_sensors, [a, b]), seed: each(1, 2, 3))
  check_motors([a, b], separation)
  expect signals_of(separation) is [first, second]
    and correlation(first, b).abs() >= 0.98
    and correlation(second, a).abs() >= 0.98
}

test "two sawtooth motors that each run 68% of the time are told apart" {
  motors = [regular_motor(:sawtooth, 0.83, 204, 300), regular_motor(:sawtooth, 0.47, 476, 700)]
  check_motors(motors, separated(mix(two_sensors, motors)))
}

test "a pair of like motors is recovered, whatever their shape and however much they run" {
  (shape, percent_on) = (each(Shape.all), 10 + 2 * each(0..=40))
  var rng = random.new(percent_on)
  motors = speeds[..2].map(speed => motor(shape, speed, percent_on, edit rng))
  check_motors(motors, unmix.separate(mix(two_sensors, motors), edit rng))
}

// Drawn numbers lean toward the ends of their ranges, and the hard shares are in the middle, so the
// seed chooses those.
test "any motors are recovered, from any sensors" (seed: u32, count: Several) {
  var rng = random.new(seed)
  motors = speeds[..count].map(speed => {
    motor(Shape.all[rng.below(3)], speed, 10 + rng.below(81), edit rng)
  })

  channels = heard_anyhow(motors, edit rng)
  check_motors(motors, unmix.separate(channels, edit rng))
}
