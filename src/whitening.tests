import random
import ./helpers {
  Rows, are_near, are_white, bell_shaped, distance, mix, rows_are_near, scaled, switches,
}

type Count = Int where 1 <= it <= 6

fn rank(channels: Rows) -> Int { whiten(channels, 1e-6).signals.size }

fn rebuilt(whitened: Whitened) -> Rows {
  parts = mix(matrix.transposed(whitened.weights), whitened.signals)
  List.filled_by(parts.size, channel => parts[channel].map(part => part + whitened.means[channel]))
}

test "a channel is its mean plus its deviation times a signal" {
  whitened = whiten([[7.0, 3.0, 7.0, 3.0]], 1e-6)
  expect whitened.means == [5.0] and whitened.weights == [[2.0]] and whitened.discarded == [0.0]
  expect whitened.signals == [[1.0, -1.0, 1.0, -1.0]]
}

test "the signals are white, and rebuild the channels" (seed: u32, sources: Count, sensors: Count) {
  var rng = random.new(seed)
  channels = mix(bell_shaped(edit rng, sensors, sources), bell_shaped(edit rng, sources, 40))
  whitened = whiten(channels, 1e-9)
  expect whitened.signals.size == min(sources, sensors)
  expect are_white(whitened.signals)
  expect rows_are_near(rebuilt(whitened), channels, 1e-12)
}

test "a copied, summed or flat channel adds no signal" {
  (a, b) = ([0.1, 0.7, -0.3, 0.2, 0.9], [0.5, -0.1, 0.3, 0.8, 0.6])
  both = List.filled_by(5, at => a[at] + b[at] + 1000.0)
  expect rank([a, a]) == 1
  expect rank([a, b, both]) == 2
  expect rank([[0.1; 5], a, [0.0; 5]]) == 1
}

test "centered samples span one direction fewer than there are of them" (seed: u32, size: Count) {
  var rng = random.new(seed)
  expect rank(bell_shaped(edit rng, 8, size)) == size - 1
}

test "rounding in the last digit isn't a signal" {
  var rng = random.new(1)
  wave = bell_shaped(edit rng, 1, 50)[0]
  expect rank([[0.3, 0.1 + 0.2, 0.3, 0.1 + 0.2]]) == 0
  expect rank([wave.map(sample => sample + 1e12), wave]) == 1
  expect rank([wave.map(sample => sample * 1e-320), wave]) == 1
}

test "variation counts once it's more than 16 steps of the last digit" {
  (middle, step) = each((1.5, F64.epsilon()), (-3e15, 0.5), (0.0, 5e-324))
  steps = each(16.0, 17.0)
  channel = [middle + steps * step, middle - steps * step]
  expect whiten([channel], each(1e-9, 0.9)).signals.size == if steps > 16.0 { 1 } else { 0 }
}

test "a channel's units don't decide whether it counts" {
  var rng = random.new(2)
  scale = each(1e-300, 1e-12, 1e12, 1e299)
  whitened = whiten(mix([[1.0, 0.5], [scale, -scale]], bell_shaped(edit rng, 2, 50)), 1e-6)
  expect whitened.signals.size == 2 and are_white(whitened.signals)
}

// The middle channel leaves under 0.3 of the others unexplained, but they don't do that for each
// other. So the count depends on which is taken first.
test "a channel's units don't decide which of several equally clear channels is taken first" {
  scale = F64(each(1..40))
  expect whiten(mix([[scale, 0.0], [1.0, 0.25], [1.0, -0.25]], switches(2)), 0.3).signals.size == 1
  expect whiten(mix([[1.0, 0.25], [scale, 0.0], [1.0, -0.25]], switches(2)), 0.3).signals.size == 2
}

test "a channel's units never change the count" (seed: u32, sensors: Count, sources: Count) {
  var rng = random.new(seed)
  channels = mix(bell_shaped(edit rng, sensors, sources), bell_shaped(edit rng, sources, 12))
  rescaled = channels.map(samples => {
    scale = (50.0 * rng.normal()).exp()
    samples.map(sample => scale * sample)
  })

  noise_floor = each(1e-6, 0.1, 0.45, 0.9)
  expect whiten(rescaled, noise_floor).signals.size == whiten(channels, noise_floor).signals.size
}

test "a faint difference counts only above the noise floor, and is reported below it" {
  channels = mix([[1.0, 0.0], [1.0, 1e-7]], switches(2))
  kept = whiten(channels, 0.9e-7)
  expect kept.signals.size == 2 and are_white(kept.signals)

  dropped = whiten(channels, 1.1e-7)
  expect dropped.signals.size == 1 and are_near(dropped.discarded.sorted(), [0.0, 1e-7], 1e-14)
}

test "the weakest direction is the one that's dropped" {
  scale = each(1.0, 1e-200, 1e200)
  signals = scaled(switches(2), scale)

  // The first signal is along (3, 4) with strength 1, and the second along (4, -3) with strength 5.
  var whitened = whiten(mix([[0.6, 4.0], [0.8, -3.0]], signals), 1e-6)
  whitened.keep_strongest(1)
  expect rows_are_near(rebuilt(whitened), mix([[0.0, 4.0], [0.0, -3.0]], signals), 1e-12 * scale)
  expect are_near(whitened.discarded, [0.6 * scale, 0.8 * scale], 1e-12 * scale)
}

test "a direction is as strong as the length of its weights, and not the largest of them" {
  var whitened = whiten(mix([[5.0, 0.0], [0.0, 4.0], [0.0, 4.0]], switches(2)), 1e-6)
  whitened.keep_strongest(1)
  expect are_near(whitened.discarded, [5.0, 0.0, 0.0], 1e-12)
}

test "a channel in far larger units doesn't decide which of the others is dropped" {
  var rng = random.new(each(0..10))
  signals = whiten(bell_shaped(edit rng, 3, 20), 1e-6).signals
  channels = mix([[1.0, 5.0, 0.0], [1.0, 0.0, 2.0], [1e20, 0.0, 0.0]], signals)
  var whitened = whiten(channels, 1e-6)
  whitened.keep_strongest(2)
  expect are_near(whitened.discarded[..2], [0.0, 2.0], 1e-9)
}

type Digits = Int where 0 <= it <= 140

// Each source has its own channels, so the sources are the principal components.
test "the strongest are kept, whatever their sizes" (seed: u32, digits: [Digits; 4], kept: Count) {
  var rng = random.new(seed)
  signals = whiten(bell_shaped(edit rng, 4, 20), 1e-6).signals
  sizes = List.filled_by(4, at => F64(at + 1) * F64(10).powi(digits[at]))
  var whitened =
    whiten(List.filled_by(4, at => signals[at].map(sample => sizes[at] * sample)), 1e-6)
  whitened.keep_strongest(kept)
  for at, size in sizes {
    is_kept = sizes.count(other => other > size) < kept
    expect (whitened.discarded[at] / size).is_near(if is_kept { 0.0 } else { 1.0 }, 1e-9)
  }
}

// A channel that dwarfs the rest is the first component, and how far it dwarfs them doesn't matter.
test "a huge channel's size doesn't change what's dropped" (
  seed: u32,
  digits: Digits,
  kept: Count,
) {
  var rng = random.new(seed)
  (channels, huge) = (bell_shaped(edit rng, 7, 20), rng.below(7))
  [modest, extreme] = [9, 9 + digits].map(power => {
    var enlarged = copy channels
    for edit sample in enlarged[huge] { sample *= F64(10).powi(power) }
    var whitened = whiten(enlarged, 1e-6)
    whitened.keep_strongest(kept)
    whitened.discarded.remove(huge)
    whitened.discarded
  }) else panic("there are two powers")

  expect are_near(extreme, modest, 1e-9)
}

test "what's reported as discarded is what's missing" (seed: u32, sensors: Count, kept: Count) {
  var rng = random.new(seed)
  channels = mix(bell_shaped(edit rng, sensors, 6), bell_shaped(edit rng, 6, 40))
  var whitened = whiten(channels, each(1e-6, 0.5))
  whitened.keep_strongest(kept)
  expect whitened.signals.size <= kept and are_white(whitened.signals)
  for at, channel in rebuilt(whitened) {
    expect whitened.discarded[at].is_near(distance(channel, channels[at]), 1e-12)
  }
}

test "the recipe gives the same signals again, to the last digit" (
  seed: u32,
  sensors: Count,
  sources: Count,
  kept: Count,
) {
  var rng = random.new(seed)
  mixed = mix(bell_shaped(edit rng, sensors, sources), bell_shaped(edit rng, sources, 20))
  channels = mixed.map(samples => {
    (scale, offset) = ([1e-315, 1.0, 1e285][rng.below(3)], [0.0, 1e13][rng.below(2)])
    samples.map(sample => (sample + 1e-8 * rng.normal() + offset) * scale)
  })

  var whitened = whiten(channels, each(1e-9, 1e-6))
  whitened.keep_strongest(kept)
  expect whitened.recipe.follow(channels) == whitened.signals
}

test "the recipe keeps the mean and the scale that it learned, and reads no flat channel" {
  learned = whiten([[1e-300; 4], [7.0, 3.0, 7.0, 3.0]], 1e-6).recipe
  expect learned.follow([[1e300, 0.0], [5.0, 11.0]]) == [[0.0, 3.0]]
}
