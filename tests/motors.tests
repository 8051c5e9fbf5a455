// Checks from outside the package that machines which vibrate for part of the time are recovered.

import math
import random
import unmix { Source }
import ../src/helpers { Rows, correlation, mix }

const length = 8000
const two_sensors: Rows = [[1.0, 0.6], [0.4, 1.0]]

type Shape = sine | square | sawtooth

fn Shape.at(self, angle: F64) -> F64 {
  match self {
    :sine => angle.sin()
    :square => if angle.sin() >= 0.0 { 1.0 } else { -1.0 }
    :sawtooth => 2.0 * (angle / math.tau).floor_mod(1.0) - 1.0
  }
}

// The speed is in radians a sample.
fn regular_motor(shape: Shape, speed: F64, on_for: Int, period: Int) -> List<F64> {
  List.filled_by(length, at => if at % period < on_for { shape.at(speed * F64(at)) } else { 0.0 })
}

fn Source.is_recovery_of(self, motor: [F64]) -> Bool {
  @is_reliable and correlation(@signal, motor).abs() >= 0.98
}

test "two motors that each run 60% of the time are told apart" {
  (a, b) = (regular_motor(:sine, 0.83, 600, 1000), regular_motor(:sine, 0.47, 780, 1300))
  var rng = random.new(each(1, 2, 3))
  sources = unmix.separate(mix(two_sensors, [a, b]), edit rng).sources
  expect sources.size == 2 and sources[0].is_recovery_of(b) and sources[1].is_recovery_of(a)
}

test "two sawtooth motors that each run 68% of the time are told apart" {
  motors = [regular_motor(:sawtooth, 0.83, 204, 300), regular_motor(:sawtooth, 0.47, 476, 700)]
  var rng = random.new(1)
  sources = unmix.separate(mix(two_sensors, motors), edit rng).sources
  expect motors.all(motor => sources.any(source => source.is_recovery_of(motor)))
}
