// Checks from outside the package that glitches are found, listed and kept out of the learning.

import random
import unmix { GlitchLimit, Options, Separation, Stretch }
import ../src/helpers { Rows, are_near, bell_shaped, correlation, rows_are_near }
import ./separating { separated, signals_of }
import ./workshop { cut, first_recording, heard, machines, with_glitches, with_spare_sensor }

fn limited(channels: Rows, limit: GlitchLimit, skipped: List<Stretch> = []) -> Separation {
  separated(channels, Options { glitch_limit: limit, skipped })
}

test "two glitches are found, and all three machines are recovered" {
  channels = with_glitches(300.0)
  separation = limited(channels, 8.0)
  expect separation.glitches == [500, 4000] and separation.sources.size == 3
  expect separation.sources.all(source => source.is_reliable and source.signal.size == 8000)
  expect rows_are_near(separation.without([]), channels, 1e-12)

  skipped: List<Stretch> = [(500, 501), (4000, 4001)]
  wanted = cut(machines(0, 8000), skipped)
  for at, signal in cut(signals_of(separation), skipped) {
    expect correlation(signal, wanted[at]) >= 0.99
  }

  by_hand = separated(channels, Options { skipped })
  expect separation.fit().to_bytes() == by_hand.fit().to_bytes() and by_hand.glitches == []

  again = separation.fit().apply(channels)
  expect signals_of(again) == signals_of(separation) and again.glitches == []
}

test "with no limit, no glitches are listed" {
  expect separated(with_glitches(300.0)).glitches == []
}

test "a huge glitch doesn't hide a smaller one" {
  var channels = with_glitches(300.0)
  channels[1][6000] += 3_000_000.0
  expect limited(channels, 8.0).glitches == [500, 4000, 6000]
}

test "a glitch is found in the last of many channels, however few sources are kept" {
  var channels = List.filled_by(24, channel => {
    List.filled_by(500, at => (0.1 * F64(channel + 1) * F64(at)).sin())
  })

  channels[23][77] += 50.0
  expect separated(channels, Options { glitch_limit: 8.0, max_sources: 1 }).glitches == [77]
}

test "glitches of very different sizes are found at both ends of a long recording" {
  var channels = heard(machines(0, 100_000))
  for (at, size) in [(0, -99.0), (9, 1e12), (99_999, 1e6)] { channels[0][at] += size }
  expect separated(channels, Options { glitch_limit: 8.0, restarts: 1 }).glitches == [0, 9, 99_999]
}

test "a limit that finds nothing changes nothing" {
  separation = limited(first_recording(), 3.0)
  expect separation.glitches == [] and separation == separated(first_recording())
}

test "the variance divides by the number of samples" {
  channels: Rows = [List.filled(10, 0.0) + [11.0], [7.0; 11]]
  strict = limited(channels, 3.16)
  expect strict.glitches == [10] and strict.sources.is_empty() and strict.means == [0.0, 7.0]
  lenient = limited(channels, 3.17)
  expect lenient.glitches == [] and lenient.sources.size == 1 and lenient.means == [1.0, 7.0]
}

test "a channel's units don't decide what's a glitch" {
  var channels = with_glitches(300.0)
  for edit sample in channels[1] { sample *= 1e290 }
  for edit sample in channels[2] { sample *= 1e-290 }
  expect limited(channels, 8.0).glitches == [500, 4000]
}

fn with_stuck_sensor(blip: F64) -> Rows {
  first_recording() + [List.filled_by(8000, at => if at % 100 == 0 { blip } else { 0.3 })]
}

test "a stuck sensor whose last digit varies has no glitches" {
  channels = with_stuck_sensor(0.1 + 0.2)
  separation = limited(channels, 8.0)
  expect separation.glitches == [] and separation == separated(channels)
}

test "a stuck sensor's real glitches are still listed" {
  var channels = with_stuck_sensor(0.1 + 0.2)
  channels[3][550] = 300.0
  expect limited(channels, 8.0).glitches == [550]
  expect limited(with_stuck_sensor(0.3 + 1e-9), 8.0).glitches == List.filled_by(80, at => 100 * at)
}

test "a recording with nothing left to learn from is refused" {
  channels = List.filled_by(16, own => List.filled_by(16, at => if at == own { 1.0 } else { 0.0 }))
  expect limited(channels, 3.0) fails :all_glitches
  expect limited(channels, 3.0, [(2, 5)]) fails :all_glitches
  expect limited(channels, 3.0, [(0, 16)]) fails :all_skipped

  lenient = limited(channels, 4.0)
  expect lenient.glitches == [] and lenient.sources.size == 15
}

test "bad samples and bad stretches are still refused" {
  var channels = first_recording()
  expect limited(channels, 8.0, [(7990, 8001)]) fails :stretch_outside(0)
  channels[1][500] = each(F64.nan(), F64.infinity(), 1.1e300)
  expect limited(channels, 8.0) fails :bad_sample(1, 500)
}

test "a limit is a finite number, 3 or more" {
  expect GlitchLimit.of(each(2.9, -8.0, F64.nan(), F64.infinity())) is none
  expect GlitchLimit.of(each(3.0, F64.max_value())) is not none
}

test "a glitch is listed by its place in the whole recording, and a skipped one isn't listed" {
  expect limited(with_glitches(300.0), 8.0, [(490, 510), (0, 100)]).glitches == [4000]
}

test "a skipped stretch neither hides a glitch nor makes one" {
  var loud = with_glitches(300.0)
  loud[1][5000..].fill(1e6)
  expect limited(loud, 8.0, [(5000, 8000)]).glitches == [500, 4000]

  quiet: Rows = [List.filled(98, 0.0) + [1.0, -1.0]]
  expect limited(quiet, 3.0).glitches == [98, 99]
  expect limited(quiet, 3.0, [(0, 98)]).glitches == []
}

test "a glitch whose signal could overflow is refused, as a skipped sample is" {
  faint = List.filled_by(20, at => F64(at % 2) * 1e-300)
  expect limited([faint + [1e300]], 3.0, [(0, 2)]) fails :too_far(20)
}

// README.md warns of this.
test "at a limit of 8, a machine that runs under 1/65 of the time is taken for glitches" {
  period = each(64, 66)
  pump = List.filled_by(3 * period, at => if at % period == 0 { 1.0 } else { 0.0 })
  expect limited([pump], 8.0).glitches.size == if period > 65 { 3 } else { 0 }
}

// README.md warns of this.
test "a glitch can be rebuilt in a good channel, and what's discarded doesn't show it" {
  var channels = with_spare_sensor()
  channels[0][500] += 300.0
  separation = limited(channels, 8.0)
  expect separation.glitches == [500] and separation.fit().channels_read() == [0, 2, 3]

  rebuilt = separation.without([]).map(samples => samples[500])
  expect are_near(rebuilt, [299.16, 241.26, 0.29, -0.48], 0.01)
  expect channels[1][500].is_near(-0.29, 0.01)
  expect separation.discarded.all(missing => missing < 1e-12)
}

type Position = Int where 0 <= it <= 30
type Few = Int where 1 <= it <= 3

test "finding glitches is like skipping them by hand" (
  seed: u32,
  start: Position,
  max_sources: Few?,
) {
  var rng = random.new(seed)
  var channels = bell_shaped(edit rng, 3, 40) + [List.filled(40, 0.1)]
  for _ in 0..rng.below(8) {
    channels[rng.below(4)][rng.below(40)] += (30.0 * rng.float()).exp()
  }

  skipped: List<Stretch> = [(start, start + rng.below(11))]
  options = Options { restarts: 3, max_iterations: 10, max_sources, skipped, glitch_limit: 3.0 }
  var hand_rng = copy rng, cut_rng = copy rng
  separation = unmix.separate(channels, edit rng, options)

  listed: List<Stretch> = separation.glitches.map(at => (Int(at), at + 1))
  hand_options = Options { ..options, skipped: listed + skipped, glitch_limit: none }
  by_hand = unmix.separate(channels, edit hand_rng, hand_options)
  expect separation.fit() == by_hand.fit() and separation.discarded == by_hand.discarded
  expect separation.sources == by_hand.sources and separation.without([]) == by_hand.without([])
  expect rng.next() == hand_rng.next()

  shorter = unmix.separate(cut(channels, skipped), edit cut_rng, Options { ..options, skipped: [] })
  expect separation.fit() == shorter.fit() and separation.discarded == shorter.discarded
}

type Level = F64 where -1e299 <= it <= 1e299

// It's stuck at one level, and now and then off by up to 8 steps of the last digit.
fn rounded_sensor(level: F64, size: Size, edit rng: random.Rng) -> List<F64> {
  rarity = 1 + rng.below(size)
  List.filled_by(size, _ => {
    var sample = level
    toward = if rng.chance(0.5) { F64.infinity() } else { -F64.infinity() }
    if rng.below(rarity) == 0 {
      for _ in 0..=rng.below(8) { sample = sample.nextafter(toward) }
    }

    sample
  })
}

test "rounding never makes a glitch, even once a real one is taken out" (seed: u32, level: Level) {
  var rng = random.new(seed)
  var others = bell_shaped(edit rng, 1, 60), stuck = rounded_sensor(level, 60, edit rng)
  if each(false, true) {
    spoiled = rng.below(60)
    others[0][spoiled] = 1000.0
    stuck[spoiled] = 1e300
  }

  options = Options { restarts: 1, max_iterations: 1, glitch_limit: each(3.0, 5.0) }
  expect separated(others + [stuck], options).glitches == separated(others, options).glitches
}
