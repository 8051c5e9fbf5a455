// Checks from outside the package that whole families of machines are recovered, and not just the
// shapes that suit one measure of how unlike a bell a signal is.

import random
import unmix
import ../src/helpers { Rows, heard_anyhow }
import ./separating { check_recovered }

type Percent = Int where 5 <= it <= 95
type Several = Int where 2 <= it <= 4

const length = 1500

fn check_with_any_sensors(machines: Rows, edit rng: random.Rng) {
  channels = heard_anyhow(machines, edit rng)
  separation = unmix.separate(channels, edit rng)
  check_recovered(machines, separation, closely: 0.98)
  for source in separation.sources {
    expect source.is_reliable and source.non_gaussianity() > 2.0 * F64(machines.size).sqrt()
  }
}

fn switching(percent_on: Int, edit rng: random.Rng) -> List<F64> {
  List.filled_by(length, _ => if rng.below(100) < percent_on { 1.0 } else { 0.0 })
}

test "a pair of like machines is recovered, however much of the time they run" {
  percent_on = 5 + 2 * each(0..=45)
  var rng = random.new(percent_on)
  check_with_any_sensors(List.filled_by(2, _ => switching(percent_on, edit rng)), edit rng)
}

test "any machines that switch are recovered" (seed: u32, count: Several, percents: [Percent; 4]) {
  var rng = random.new(seed)
  check_with_any_sensors(
    percents[..count].map(percent_on => switching(percent_on, edit rng)),
    edit rng,
  )
}

// These aren't quite independent, and a blend of them can be more lopsided than either.
test "a motor that turns in step with the hum is told from it" (seed: u32) {
  var rng = random.new(seed)
  (multiple, phase) = (each(0.5, 1.5, 2.0, 3.0), 6.3 * rng.float())
  hum = List.filled_by(length, at => (0.31 * F64(at)).sin())
  motor = List.filled_by(length, at => (0.31 * multiple * F64(at) + phase).sin())
  check_with_any_sensors([hum, motor], edit rng)
}
