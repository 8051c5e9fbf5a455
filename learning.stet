// Finds the sources in samples that are all to be learned from.

part of unmix

// Learns from all of these samples, which have been checked.
fn learn(channels: [List<F64>], edit rng: random.Rng, options: Options) -> Separation {
  claim result.means.size == channels.size and result.sample_count == channels[0].size
  claim result.independent_channels <= channels.size and result.glitches.is_empty()
  claim result.sources.size
    == min(result.independent_channels, options.max_sources else channels.size)
  claim every source in result.sources { is_rated_fairly(source, result.sources, options) }
  claim every source in result.sources { is_flagged_fairly(source, result.sources.size) }
  claim every source in result.sources { follows_sign_convention(source.weights) }
  claim every source in result.sources { has_true_strength(source) and has_true_score(source) }
  claim every at in 1..result.sources.size {
    may_precede(result.sources[at - 1], result.sources[at])
  }

  var whitened = whitening.whiten(channels, options.noise_floor)
  independent_channels = whitened.signals.size
  if options.max_sources is some(limit) { whitened.keep_strongest(limit) }

  // The starts are drawn first, so that the answer doesn't depend on how the cores share the work.
  size = whitened.signals.size
  starts = List.filled_by(options.restarts, _ => fast_ica.random_start(size, edit rng))
  var sources = rated_sources(whitened, starts, options)
  put_in_order(edit sources)

  // allow(slow-guard): it reads the signals once, and each iteration of a restart does far more.
  Separation {
    sources,
    independent_channels,
    means: whitened.means,
    discarded: whitened.discarded,
    sample_count: channels[0].size,
    glitches: [],
    recipe: whitened.recipe,
  }
}

// Runs a restart from each start, and returns the sources of the most typical one.
fn rated_sources(whitened: Whitened, starts: [Matrix], options: Options) -> List<Source> {
  require not starts.is_empty()

  spec runs = starts.map(start => {
    restart.run(whitened.signals, Timing(whitened.signals), start, options.max_iterations)
  })

  spec chosen = runs[stability.most_typical(runs, options.min_correlation)]

  // No start is left out or counted twice.
  claim result.size == chosen.size and every index, source in result {
    source.matches.size == starts.size and every at, outputs in runs {
      source.matches[at] == stability.best_match(chosen[index].direction, outputs)
    }
  }

  claim if starts.all(start => start.size == whitened.signals.size) {
    result.size == whitened.signals.size
  }

  claim every source in result { follows_sign_convention(source.weights) }
  claim every source in result { has_true_strength(source) and has_true_score(source) }
  claim every source in result { is_flagged_fairly(source, result.size) }
  claim if starts.size == options.restarts {
    every source in result { is_rated_fairly(source, result, options) }
  }

  timing = Timing(whitened.signals)
  restarts = parallel.map(starts, start => {
    restart.run(whitened.signals, timing, start, options.max_iterations)
  })

  typical = restarts[stability.most_typical(restarts, options.min_correlation)]
  matches = typical.map(output => stability.matches(output.direction, restarts))
  sources_of(typical.map(output => Component(output.direction, whitened)), matches, options)
}

// What the white signals hold in one direction. The fields mean what they do in a Source.
type Component { direction: List<F64>, weights: List<F64>, signal: List<F64> }

fn Component.new(direction: [F64], whitened: Whitened) -> Component {
  claim follows_sign_convention(result.weights)

  weights = matrix.blend(direction, whitened.weights)
  Component { direction, weights, signal: matrix.blend(direction, whitened.signals) }.upright()
}

// A source's strength and rating depend on the others, so all of them are made together.
fn sources_of(
  take components: List<Component>,
  matches: [List<F64>],
  options: Options,
) -> List<Source> {
  claim result.size == (old components).size and every at, source in result {
    identical(source.matches, matches[at])
      and identical(source.weights, (old components)[at].weights)
  }

  claim every source in result { has_true_strength(source) and has_true_score(source) }
  claim every source in result { is_flagged_fairly(source, result.size) }
  claim if matches.all(each => each.size == options.restarts) {
    every source in result { is_rated_fairly(source, result, options) }
  }

  strengths = tied_lengths(components.map(component => matrix.length(component.weights)))
  scores = components.map(component => fast_ica.non_gaussianity(component.signal))
  ratings = rate(matches, scores, options)

  var sources = List<Source>()
  for at, component in take components {
    sources.push(Source {
      signal: component.signal,
      weights: component.weights,
      matches: matches[at],
      recurrences: ratings[at].recurrences,
      is_noise_like: ratings[at].is_noise_like,
      is_reliable: ratings[at].is_reliable,
      tied_length: strengths[at],
      score: scores[at],
      direction: component.direction,
    })
  }

  sources
}
