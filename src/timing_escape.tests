import random
import ./helpers { Rows, are_perpendicular, bell_shaped, has_signal, mix, turning }
import ./whitening

fn white(signals: Rows) -> Rows { whitening.whiten(signals, 1e-6).signals }

fn tones(speeds: [F64]) -> Rows {
  white(speeds.map(speed => List.filled_by(2000, at => (speed * F64(at)).sin())))
}

fn outputs_at(directions: Matrix, is_settled: Bool) -> List<Output> {
  directions.map(direction => Output { direction, is_settled })
}

fn unblended(outputs: [Output], signals: Rows, max_iterations: Int = 200) -> List<Output> {
  unblend(outputs, signals, Timing(signals), max_iterations)
}

test "any blends of four tones are turned into the tones, and have then settled" (
  seed: u16,
  is_settled: Bool,
) {
  var rng = random.new(seed)
  signals = tones([0.05, 0.47, 0.83, 2.9])
  outputs = unblended(outputs_at(fast_ica.random_start(4, edit rng), is_settled), signals)
  expect are_perpendicular(directions_of(outputs), 1.0) and outputs.all(each => each.is_settled)
  expect signals.all(tone => has_signal(mix(directions_of(outputs), signals), tone, 0.99))
}

test "outputs that aren't linked to the blends are left exactly as they are" {
  var rng = random.new(1)
  signals = white(tones([0.83, 0.47]) + bell_shaped(edit rng, 2, 2000))
  directions = turning(0.7).map(row => row + [0.0, 0.0]) + turning(0.3).map(row => [0.0, 0.0] + row)
  before = outputs_at(directions, is_settled: true)
  after = unblended(before, signals)
  expect after[2..] == before[2..]
  expect signals[..2].all(tone => has_signal(mix(directions_of(after), signals), tone, 0.9999))
}

test "outputs near their sources are moved only if they haven't settled" {
  signals = tones([0.83, 0.47])
  settled = outputs_at(turning(0.02), is_settled: true)
  expect unblended(settled, signals) == settled

  circling = unblended(outputs_at(turning(0.02), is_settled: false), signals)
  expect circling.all(output => output.is_settled)
  expect helpers.rows_are_near(directions_of(circling), turning(0.0), 0.002)
}

test "outputs haven't settled if they're stopped while they still turn" {
  before = outputs_at(turning(0.7), is_settled: true)
  expect unblended(before, tones([0.83, 0.47]), max_iterations: 1).all(each => not each.is_settled)
}

test "outputs that are linked only through another are in its group" {
  before = outputs_at(
    matrix.product(
      [[1.0, 0.0, 0.0], [0.0, 0.0, 1.0], [0.0, 1.0, 0.0]],
      matrix.product(
        [[1.0, 0.0, 0.0]] + turning(0.1).map(row => [0.0] + row),
        turning(0.1).map(row => row + [0.0]) + [[0.0, 0.0, 1.0]],
      ),
    ),
    is_settled: true,
  )
  timing = Timing(tones([0.83, 0.47, 1.9])).of_blends(directions_of(before))
  expect timing.link(0, 1) < faint_link
  expect groups(before, timing).map(group => group.sorted()) == [[0, 1, 2]]
}

test "tones of any pitch are pure, and white noise has an impurity of 2 for each sample" {
  var rng = random.new(1)
  expect impurity(tones([each(0.05, 0.83, 3.1)])) < 0.01
  expect (impurity(white(bell_shaped(edit rng, 1, 10_000))) / 10_000.0).is_near(2.0, 0.1)
}

test "togetherness is 1 for independent signals, and 2 for a pair that's always equally loud" {
  var rng = random.new(1)
  noise = bell_shaped(edit rng, 2, 10_000)
  expect togetherness(noise).is_near(1.0, 0.03)
  expect togetherness([noise[0], noise[0].map(sample => -sample)]).is_near(2.0, 1e-12)
}
