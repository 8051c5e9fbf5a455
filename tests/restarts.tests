// Checks the ratings against a plain model, from outside the package. The model runs the restarts
// one at a time on the same random numbers, and correlates the signals' own samples.

import random
import unmix { Options }
import ../src/helpers { Rows, are_near, bell_shaped, correlation, has_signal, mean, mix }

// All of one restart's outputs, and those of them that settled.
data Restart { signals: Rows, settled: Rows }

fn lone_restart(channels: Rows, edit rng: random.Rng, options: Options) -> Restart {
  alone = Options { ..options, restarts: 1, required_restarts: 1 }
  sources = unmix.separate(channels, edit rng, alone).sources
  Restart {
    signals: sources.map(source => source.signal),
    settled: sources.filter(source => source.recurrences == 1).map(source => source.signal),
  }
}

fn plain_matches(signal: [F64], restarts: [Restart]) -> List<F64> {
  restarts.map(restart => {
    restart.settled.map(other => correlation(signal, other).abs()).max() else 0.0
  })
}

// Returns how often these signals recur in all, and the sum of the matches that count.
fn support(signals: Rows, restarts: [Restart], min_correlation: F64) -> (Int, F64) {
  var count = 0, total = 0.0
  for signal in signals {
    for found in plain_matches(signal, restarts) {
      if found < min_correlation { continue }
      count += 1
      total += found
    }
  }

  (count, total)
}

// With a short recording that's mostly noise, the restarts disagree, and some don't settle.
fn unclear_channels(edit rng: random.Rng) -> Rows {
  hum = List.filled_by(40, at => (0.9 * F64(at)).sin())
  mix(bell_shaped(edit rng, 5, 5), [hum] + bell_shaped(edit rng, 4, 40))
}

fn check_against_model(seed: Int, options: Options, required: Int) {
  var rng = random.new(seed)
  channels = unclear_channels(edit rng)
  var model_rng = copy rng
  restarts = List.filled_by(options.restarts, _ => lone_restart(channels, edit model_rng, options))
  sources = unmix.separate(channels, edit rng, options).sources
  expect rng.next() == model_rng.next()

  cutoff = 2.0 + 2.0 * F64(sources.size).sqrt()
  noise_count = sources.count(source => source.non_gaussianity() <= cutoff)
  for source in sources {
    matches = plain_matches(source.signal, restarts)
    expect are_near(source.matches, matches, 1e-12)
    expect source.stability().is_near(mean(matches), 1e-12)

    found_in = restarts.count(restart => {
      has_signal(restart.settled, source.signal, options.min_correlation)
    })

    is_distinct = source.non_gaussianity() > cutoff or noise_count == 1
    expect source.recurrences == found_in
    expect source.is_reliable == (found_in >= required and is_distinct)
  }

  signals = sources.map(source => source.signal)
  expect restarts.any(restart => restart.signals == signals)

  (count, total) = support(signals, restarts, options.min_correlation)
  for restart in restarts {
    expect support(restart.signals, restarts, options.min_correlation) <= (count, total + 1e-12)
  }
}

test "each match comes from its own restart, and the sources from the most typical one" {
  options = Options { restarts: 5, min_correlation: each(0.72, 0.95, 0.9999), max_iterations: 20 }
  check_against_model(each(0..8), options, required: 4)
}

type Few = Int where 1 <= it <= 5
type Iterations = Int where 1 <= it <= 30

data Settings { restarts: Few, required: Few, max_sources: Few?, max_iterations: Iterations }

test "the ratings agree with the model for other options" (seed: u32, settings: Settings) {
  required = min(settings.required, settings.restarts)
  options = Options {
    restarts: settings.restarts,
    required_restarts: required,
    min_correlation: each(0.8, 0.99),
    max_sources: settings.max_sources,
    max_iterations: settings.max_iterations,
  }

  check_against_model(seed, options, required)
}

// This doesn't rely on the model, which would agree if every restart had the same start.
test "no two restarts repeat each other" (seed: u32) {
  var rng = random.new(seed)
  channels = unclear_channels(edit rng)
  options = Options { max_iterations: 1 }
  outputs = List.filled_by(5, _ => lone_restart(channels, edit rng, options).signals)
  for at, signals in outputs {
    for earlier in outputs[..at] {
      expect not signals.all(signal => has_signal(earlier, signal, 0.9999))
    }
  }
}
