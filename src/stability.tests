import random
import ./helpers { are_near }

// A restart with two outputs, the first of them at this angle.
fn turned_by(degrees: F64, is_settled: Bool = true) -> List<Output> {
  (cosine, sine) = (degrees.to_radians().cos(), degrees.to_radians().sin())
  [
    Output { direction: [cosine, sine], is_settled },
    Output { direction: [-sine, cosine], is_settled },
  ]
}

fn lone_output(direction: [F64]) -> List<Output> { [Output { direction, is_settled: true }] }

fn in_plane(degrees: F64) -> List<Output> {
  lone_output([degrees.to_radians().cos(), degrees.to_radians().sin(), 0.0])
}

test "a match ignores the order and sign of a restart's outputs" {
  restarts = [turned_by(0.0), turned_by(90.0), turned_by(180.0), turned_by(45.0), turned_by(60.0)]
  expect are_near(matches([1.0, 0.0], restarts), [1.0, 1.0, 1.0, 0.7071, 0.8660], 1e-4)
}

test "an output that hasn't settled matches nothing" {
  expect matches([1.0, 0.0], [turned_by(0.0, is_settled: false)]) == [0.0]
}

expect recurrences([1.0, 0.95, 0.9499, 0.0], 0.95) == 2

test "one output is never evidence for two sources" (seed: u32, min_correlation: MinCorrelation) {
  var rng = random.new(seed)
  only = Output { direction: fast_ica.random_start(2, edit rng)[0], is_settled: true }
  found = turned_by(0.0).flat_map(source => matches(source.direction, [[only]]))
  expect recurrences(found, min_correlation) <= 1
}

test "the typical restart is in the middle of the largest group" {
  restarts = [40.0, 41.0, 0.0, 3.0, 6.0].map(degrees => turned_by(degrees))
  expect most_typical(restarts, 0.95) == 3
}

test "more recurrences count for more than closer ones" {
  // The five matches of the one at 0 degrees add up to less than the four perfect ones.
  loose = [-44.0, -44.0, 0.0, 44.0, 44.0].map(degrees => in_plane(degrees))
  tight = List.filled(4, lone_output([0.0, 0.0, 1.0]))
  expect most_typical(tight + loose, 0.71) == 6
}

test "a match of exactly min_correlation counts toward the typical restart" {
  directions = [[0.0, 0.0, 1.0], [0.8, 0.6, 0.0], [1.0, 0.0, 0.0], [0.8, -0.6, 0.0]]
  expect most_typical(directions.map(direction => lone_output(direction)), 0.8) == 2
}

test "restarts that haven't settled can't outvote one that has" {
  unsettled = turned_by(40.0, is_settled: false)
  expect most_typical([unsettled, unsettled, turned_by(0.0)], 0.95) == 2
}
