// A restart's second escape from blends, which goes by how its outputs follow one another in time.
//
// FastICA sees only which values a signal takes. By those, a blend can beat its machines if they
// start together, knock or run in step. But timing has blind spots of its own: two pumps that take
// turns are linked, and their sum and difference aren't. So timing only proposes a turn, which is
// kept if the samples also show why FastICA went wrong. Other outputs are left exactly as they are.

import math
import ./entropy
import ./fast_ica { Output, converged_turn, directions_of, settled_turn }
import ./matrix { Matrix }
import ./timing { Timing, faint_link }

// These limits all came from experiments on made-up machines, and not from theory. The tests hold
// only some of those, so compare the answers on many more before you change one.

// Real blends come apart in well under this many sweeps. The limit is for links that came by
// chance.
const max_sweeps = 15

// A turn has to leave at most this much of the link. One that came by chance, or from an echo,
// mostly remains after any turn.
const link_left = 0.3

// A turn has found tones if it leaves under this much of the impurity. At 1/2, it's fooled by
// machines that take turns every few samples.
const impurity_left = 1.0 / 3.0

// Blends of machines that start together have at least this link and this togetherness. Motors of
// one speed whose spells overlap are often loud together too, but have a weaker link.
const strong_link = 0.2
const least_togetherness = 1.1

// An output that never settled was circling a direction if it's this close to it.
const circling_correlation = 0.99

// Returns a restart's outputs, which are still perpendicular. `timing` is that of the signals.
pub fn unblend(
  outputs: [Output],
  signals: [List<F64>],
  timing: Timing,
  max_iterations: Int,
) -> List<Output> {
  claim result.size == outputs.size

  var all = copy outputs
  for group in groups(outputs, timing.of_blends(directions_of(outputs))) {
    before = group.map(at => outputs[at])
    after = unlinked(directions_of(before), timing, min(max_iterations, max_sweeps))
    if were_circling(before, after)
        or are_blends_of(directions_of(before), directions_of(after), signals, timing) {
      for index, at in group { all[at] = after[index] }
    }
  }

  all
}

// Returns the sets of two or more outputs that may be blends of the same sources. A pair belongs
// together if it's linked, or if neither has settled and their timing can tell them apart.
fn groups(outputs: [Output], timing: Timing) -> List<List<Int>> {
  var found = List<List<Int>>()
  for b, second in outputs {
    var joined: List<Int> = [b]
    for a, first in outputs[..b] {
      are_unsettled = not first.is_settled and not second.is_settled
      if timing.link(a, b) >= faint_link or (are_unsettled and timing.best_turn(a, b) is not none) {
        if found.find_where(group => group.has(a)) is some(at) { joined.append(found.remove(at)) }
      }
    }

    found.push(joined)
  }

  found.filter(group => group.size >= 2)
}

// Turns pairs of the directions until they're as little linked as they can be. A sweep through all
// of the pairs counts as one step.
fn unlinked(start: Matrix, timing: Timing, sweeps: Int) -> List<Output> {
  var directions = copy start, own = timing.of_blends(start), largest_turn = F64.infinity()
  for _ in 0..sweeps {
    largest_turn = 0.0
    for b in 1..directions.size {
      for a in 0..b {
        angle = own.best_turn(a, b) else continue
        (cosine, sine) = (angle.cos(), angle.sin())
        matrix.turn_rows(edit directions, a, b, cosine, sine)
        own.turn(a, b, cosine, sine)
        largest_turn = max(largest_turn, angle.abs())
      }
    }

    if largest_turn <= converged_turn { break }
  }

  directions.map(direction => Output { direction, is_settled: largest_turn <= settled_turn })
}

// Where the contrasts are flat, as for a motor that surges, FastICA can circle a source forever.
fn were_circling(before: [Output], after: [Output]) -> Bool {
  every at, output in before {
    not output.is_settled
      and math.dot(output.direction, after[at].direction) >= circling_correlation
  }
}

// Whether a turn removes most of the link, and the samples show one of three signs of a blend.
fn are_blends_of(before: Matrix, after: Matrix, signals: [List<F64>], timing: Timing) -> Bool {
  link = timing.of_blends(before).total_link()
  if timing.of_blends(after).total_link() > link_left * link { return false }

  (blends, sources) = (matrix.product(before, signals), matrix.product(after, signals))
  are_purer_tones(sources, blends)
    or seem_to_start_together(blends, link)
    or have_less_entropy(sources, blends)
}

// Entropy misses a blend of tones in step, which has fewer levels than they do.
fn are_purer_tones(sources: Matrix, blends: Matrix) -> Bool {
  impurity(sources) < impurity_left * impurity(blends)
}

// Entropy misses these too, since a long quiet stretch makes it mostly that of the sensors' noise.
fn seem_to_start_together(blends: Matrix, link: F64) -> Bool {
  link >= strong_link and togetherness(blends) >= least_togetherness
}

// This is the usual sign.
fn have_less_entropy(sources: Matrix, blends: Matrix) -> Bool {
  total_entropy(sources) < total_entropy(blends)
}

// How far some white signals are from pure tones. In a tone of any pitch, the neighbors of each
// sample add up to the same multiple of it.
fn impurity(signals: Matrix) -> F64 {
  math.sum_of(signals, signal => {
    middles = signal[1..signal.size - 1]
    var neighbors = copy signal[2..]
    matrix.add_scaled(edit neighbors, 1.0, signal[..signal.size - 2])
    multiple = math.dot(neighbors, middles) / F64(middles.size)
    matrix.add_scaled(edit neighbors, -multiple, middles)
    math.dot(neighbors, neighbors)
  })
}

// It's about 1 for independent signals, and more if they're loud and quiet at the same times.
fn togetherness(signals: Matrix) -> F64 {
  sizes = signals.map(signal => signal.map(sample => sample.abs()))
  variance(matrix.blend(sizes.map(_ => 1.0), sizes)) / math.sum_of(sizes, each => variance(each))
}

fn variance(values: [F64]) -> F64 {
  mean = math.sum(values) / F64(values.size)
  math.sum_of(values, value => (value - mean).powi(2)) / F64(values.size)
}

fn total_entropy(signals: Matrix) -> F64 {
  math.sum_of(signals, signal => entropy.estimate(signal))
}
