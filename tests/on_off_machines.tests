// Checks from outside the package that machines which switch on and off at random are recovered,
// and not just at the shares that suit one measure of how unlike a bell a signal is.

import random
import ./separating { check_with_any_sensors }

type Percent = Int where 5 <= it <= 95
type Several = Int where 2 <= it <= 4

const length = 1500

fn switching(percent_on: Int, edit rng: random.Rng) -> List<F64> {
  List.filled_by(length, _ => if rng.below(100) < percent_on { 1.0 } else { 0.0 })
}

test "a pair of like machines is recovered, however much of the time they run" {
  percent_on = 5 + 2 * each(0..=45)
  var rng = random.new(percent_on)
  check_with_any_sensors(List.filled_by(2, _ => switching(percent_on, edit rng)), edit rng)
}

test "any machines that switch are recovered" (seed: u32, count: Several, percents: [Percent; 4]) {
  var rng = random.new(seed)
  check_with_any_sensors(
    percents[..count].map(percent_on => switching(percent_on, edit rng)),
    edit rng,
  )
}
