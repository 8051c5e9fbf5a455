// Times a separation of made-up recordings and a use of its fit, and checks what it finds.
//
// Its arguments are the number of sources, the number of further channels that hold only noise, and
// the number of samples. A glitch limit may follow.

import math
import random
import unmix

type UsageError {}

UsageError is Shown {
  fn text(self) -> Text { "usage: bench SOURCES NOISE_CHANNELS SAMPLES [GLITCH_LIMIT]" }
}

// Every source has a variance of about 1.
fn source(index: Int, samples: Size, edit rng: random.Rng) -> List<F64> {
  List.filled_by(samples, at => match index % 3 {
    0 => F64(2).sqrt() * (F64(at) * F64(index + 2).sqrt() / 10.0).sin()
    1 => F64(12).sqrt() * (rng.float() - 0.5)
    else => rng.normal() * rng.normal()
  })
}

fn random_blend(signals: [List<F64>], samples: Size, edit rng: random.Rng) -> List<F64> {
  var total = List.filled(samples, 0.0)
  for signal in signals {
    weight = rng.normal()
    for at, sample in signal { total[at] += weight * sample }
  }

  total
}

fn correlation(a: [F64], b: [F64]) -> F64 {
  math.dot(a, b).abs() / (math.dot(a, a) * math.dot(b, b)).sqrt()
}

fn parse_count(text: Str) -> Size? { Size.of(try text.to_int()) }

fn parse_limit(text: Str) -> unmix.GlitchLimit? { unmix.GlitchLimit.of(try text.to_float()) }

fn main() {
  args = Env.args()
  counts = args.first_items(3).map(arg => parse_count(arg.utf8_lossy()))
  [some(source_count), some(noise_count), some(samples)] = counts else fail UsageError {}
  glitch_limit: unmix.GlitchLimit? = match args[3..] {
    [] => none
    [limit] => parse_limit(limit.utf8_lossy()) else fail UsageError {}
    else => fail UsageError {}
  }

  var rng = random.new(1)
  truth = List.filled_by(source_count, index => source(index, samples, edit rng))
  signals = truth + List.filled_by(noise_count, _ => List.filled_by(samples, _ => rng.normal()))
  channels = signals.map(_ => random_blend(signals, samples, edit rng))

  start = Clock.monotonic()
  separation = unmix.separate(channels, edit rng, unmix.Options { glitch_limit })
  rebuilt = separation.without([])
  elapsed = Clock.monotonic() - start

  found = truth.count(signal => {
    separation.sources.any(each => each.is_reliable and correlation(each.signal, signal) > 0.99)
  })

  var error = 0.0
  for channel, original in channels {
    for at, sample in original { error = max(error, (sample - rebuilt[channel][at]).abs()) }
  }

  Console.print("{found} of {source_count} sources were found and reliable, in {elapsed}")
  Console.print("the largest error in the rebuilt channels is {error}")

  fit = separation.fit()
  fit_start = Clock.monotonic()
  cleaned = fit.apply(channels).without([])
  fit_elapsed = Clock.monotonic() - fit_start
  Console.print("the fit rebuilt them in {fit_elapsed}, and they're the same: {cleaned == rebuilt}")
}
