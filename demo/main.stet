// Four sensors each hear a blend of a motor, a pump and electrical hum. This finds the three
// sources, picks out the hum, and rebuilds the channels without it.

import math { tau }
import random
import unmix { Source }

const samples_per_second = 1000.0
const sample_count = 4000
const hum_hertz = 50.0
const bars = "▁▂▃▄▅▆▇█"

// What each sensor picks up of the motor, the pump and the hum.
const pickups = [(2.0, 0.5, 0.6), (1.0, -1.5, 0.7), (-0.5, 2.0, 0.4), (0.7, 0.3, -0.9)]

fn record() -> List<List<F64>> {
  pickups.map(((of_motor, of_pump, of_hum)) => {
    List.filled_by(sample_count, at => {
      seconds = F64(at) / samples_per_second
      motor = 2.0 * (31.3 * seconds).floor_mod(1.0) - 1.0
      pump = if (17.7 * seconds).floor_mod(1.0) < 0.3 { 1.0 } else { 0.0 }
      hum = (tau * hum_hertz * seconds).sin()
      of_motor * motor + of_pump * pump + of_hum * hum
    })
  })
}

// Returns the amplitude of the tone at the hum's frequency.
fn hum_in(samples: [F64]) -> F64 {
  var sine = 0.0, cosine = 0.0
  for at, sample in samples {
    angle = tau * hum_hertz * F64(at) / samples_per_second
    sine += sample * angle.sin()
    cosine += sample * angle.cos()
  }

  2.0 * sine.hypot(cosine) / F64(samples.size)
}

// Draws the first samples as a row of bars.
fn sketch(samples: [F64]) -> Text {
  shown = samples.first_items(80)
  (low, high) = (shown.min() else return "", shown.max() else return "")
  levels = bars.char_list()
  var line = ""
  for sample in shown {
    level = (sample - low) / (high - low) * F64(levels.size)
    line.push_char(levels[level.to_int_clamped(0, levels.size - 1)])
  }

  line
}

fn describe(source: Source) -> Text {
  verdict = if source.is_reliable { "reliable" } else { "unreliable" }
  weights = source.weights.map(weight => weight.to_fixed(2)).join(" ")
  "{verdict}, found in {source.recurrences} of {source.matches.size} restarts, weights {weights}"
}

fn main() {
  channels = record()
  for at, channel in channels { Console.print("sensor {at}  {sketch(channel)}") }

  var rng = random.new(1)
  separation = unmix.separate(channels, edit rng)
  for at, source in separation.sources {
    Console.print("\nsource {at}  {sketch(source.signal)}")
    Console.print("          {describe(source)}")
  }

  hum = separation.sources.find_max_by(source => hum_in(source.signal)) else return
  Console.print("\nWithout source {hum}:")
  for at, cleaned in separation.without([hum]) {
    (before, after) = (hum_in(channels[at]), hum_in(cleaned))
    Console.print("sensor {at}  {sketch(cleaned)}")
    Console.print("          its hum fell from {before.to_fixed(2)} to {after.to_fixed(2)}")
  }
}
