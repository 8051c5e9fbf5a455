// Finds the sources in samples that are all to be learned from.

part of unmix

// Learns from all of these samples, which have been checked.
fn learn(channels: [List<F64>], edit rng: random.Rng, options: Options) -> Separation {
  claim result.means.size == channels.size and result.sample_count == channels[0].size
  claim result.independent_channels <= channels.size and result.glitches.is_empty()
  claim result.sources.size
    == min(result.independent_channels, options.max_sources else channels.size)
  claim every source in result.sources { is_rated_fairly(source, result.sources, options) }
  claim every source in result.sources { is_flagged_fairly(source, result.sources.size) }
  claim every source in result.sources { follows_sign_convention(source.weights) }
  claim every source in result.sources { has_true_strength(source) and has_true_score(source) }
  claim every at in 1..result.sources.size {
    may_precede(result.sources[at - 1], result.sources[at])
  }

  var whitened = whitening.whiten(channels, options.noise_floor)
  independent_channels = whitened.signals.size
  if options.max_sources is some(limit) { whitened.keep_strongest(limit) }

  // The starts are drawn first, so that the answer doesn't depend on how the cores share the work.
  size = whitened.signals.size
  starts = List.filled_by(options.restarts, _ => fast_ica.random_start(size, edit rng))
  var sources = rated_sources(whitened, starts, options)

  // Sorting is stable, so the first sort decides among sources that are equally strong.
  sources.sort_by(source => -lean_to_first(source.weights))
  sources.sort_by(source => -source.strength())
  distrust_noise(edit sources)

  // allow(slow-guard): it reads the signals once, and each iteration of a restart does far more.
  Separation {
    sources,
    independent_channels,
    means: whitened.means,
    discarded: whitened.discarded,
    sample_count: channels[0].size,
    glitches: [],
    recipe: whitened.recipe,
  }
}

// Runs a restart from each start, and returns the sources of the most typical one.
fn rated_sources(whitened: Whitened, starts: [Matrix], options: Options) -> List<Source> {
  require not starts.is_empty()

  spec runs = starts.map(start => {
    restart(whitened.signals, Timing(whitened.signals), start, options.max_iterations)
  })

  spec chosen = runs[stability.most_typical(runs, options.min_correlation)]

  // No start is left out or counted twice.
  claim result.size == chosen.size and every index, source in result {
    source.matches.size == starts.size and every at, outputs in runs {
      source.matches[at] == stability.best_match(chosen[index].direction, outputs)
    }
  }

  claim if starts.all(start => start.size == whitened.signals.size) {
    result.size == whitened.signals.size
  }

  claim every source in result { follows_sign_convention(source.weights) }
  claim every source in result { has_true_strength(source) and has_true_score(source) }
  claim every source in result { is_flagged_fairly(source, result.size) }
  claim if starts.size == options.restarts {
    every source in result { is_rated_by_recurrence(source, options) }
  }

  timing = Timing(whitened.signals)
  restarts = parallel.map(starts, start => {
    restart(whitened.signals, timing, start, options.max_iterations)
  })

  typical = restarts[stability.most_typical(restarts, options.min_correlation)]
  lengths = typical.map(output => matrix.length(matrix.blend(output.direction, whitened.weights)))
  typical.map(output => rated_source(output.direction, whitened, restarts, lengths, options))
}

fn restart(signals: Matrix, timing: Timing, start: Matrix, max_iterations: Int) -> List<Output> {
  claim result.size == start.size

  unblending.unblend(fast_ica.run(signals, start, max_iterations), signals, timing, max_iterations)
}

// It's rated by its recurrences alone, since the other sources aren't known yet.
fn rated_source(
  direction: [F64],
  whitened: Whitened,
  restarts: [List<Output>],
  all_lengths: [F64],
  options: Options,
) -> Source {
  claim follows_sign_convention(result.weights)
  claim has_true_strength(result) and has_true_score(result)
  claim is_flagged_fairly(result, all_lengths.size)
  claim result.matches.size == restarts.size and every at, outputs in restarts {
    result.matches[at] == stability.best_match(direction, outputs)
  }

  claim if restarts.size == options.restarts { is_rated_by_recurrence(result, options) }

  matches = stability.matches(direction, restarts)
  recurrences = stability.recurrences(matches, options.min_correlation)
  var signal = matrix.blend(direction, whitened.signals)
  var weights = matrix.blend(direction, whitened.weights)
  is_turned_over = weights[matrix.leading(weights)] < 0.0
  if is_turned_over {
    signal = signal.map(sample => -sample)
    weights = weights.map(weight => -weight)
  }

  tied_length = matrix.greatest_tie(matrix.length(weights), all_lengths)
  score = fast_ica.non_gaussianity(signal)
  Source {
    signal,
    weights,
    matches,
    recurrences,
    is_noise_like: score <= noise_cutoff(all_lengths.size),
    is_reliable: recurrences >= options.required_recurrences(),
    tied_length,
    score,
    direction: direction.map(factor => if is_turned_over { -factor } else { factor }),
  }
}
