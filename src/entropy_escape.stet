// A restart's first escape from blends, which goes by the values that its outputs take.
//
// FastICA can settle on blends of sources, as it often does with machines that switch on and off.
// Like Tichavský, Koldovský and Oja (2006), this turns pairs of settled outputs to see if they
// gain. It goes by entropy, since a blend can outscore its sources on any few contrasts: the
// difference of two pumps looks just like a vibration that rests.

import math
import ./entropy
import ./fast_ica { Output, directions_of }
import ./matrix { Matrix }

// A quarter turn only swaps a pair of outputs, so one of these takes any blend of two sources to
// within 12 degrees of them.
const trial_turns = [math.pi / 8.0, math.pi / 4.0, 3.0 * math.pi / 8.0]

// A turn has to lower the entropy by this much, over the square root of the number of samples.
// Noise often gains less by chance, and isn't worth a second round of iterations.
const least_gain = 0.5

// The turns are rough, so if any pair gains by one, FastICA runs again from there.
pub fn unblend(
  take outputs: List<Output>,
  signals: [List<F64>],
  max_iterations: Int,
) -> List<Output> {
  claim result.size == (old outputs).size

  start = better_start(signals, outputs) else return outputs
  fast_ica.iterate(signals, start, max_iterations)
}

// Turns pairs of settled outputs for as long as that lowers their entropy, and returns none if no
// pair gains.
fn better_start(signals: [List<F64>], outputs: [Output]) -> Matrix? {
  claim if result is some(directions) { directions.size == outputs.size }

  var directions = directions_of(outputs)
  var blends = matrix.product(directions, signals)
  var entropies = blends.map(blend => entropy.estimate(blend))
  var waiting = List.filled_by(outputs.size, at => at).filter(at => outputs[at].is_settled)

  // No pair of the cleared outputs gains by a turn. Each turn lowers the total entropy by a fixed
  // amount or more, so the loop ends.
  var cleared = List<Int>(), has_turned = false
  while waiting.pop() is some(first) {
    (second, angle) = find_turn(first, cleared, blends, entropies) else {
      cleared.push(first)
      continue
    }

    (cosine, sine) = (angle.cos(), angle.sin())
    matrix.turn_rows(edit directions, first, second, cosine, sine)
    matrix.turn_rows(edit blends, first, second, cosine, sine)
    for at in [first, second] { entropies[at] = entropy.estimate(blends[at]) }
    cleared.retain(at => at != second)
    waiting.extend([first, second])
    has_turned = true
  }

  if has_turned { directions } else { none }
}

// Returns the first of the partners with which this blend gains enough by a turn, and their best
// turn.
fn find_turn(first: Int, partners: [Int], blends: Matrix, entropies: [F64]) -> (Int, F64)? {
  sample_count = blends[first].size
  needed = least_gain / F64(sample_count).sqrt()
  var a = List.filled(sample_count, 0.0), b = List.filled(sample_count, 0.0)
  for second in partners {
    gains = trial_turns.map(angle => {
      a.copy_from(blends[first])
      b.copy_from(blends[second])
      matrix.turn(edit a, edit b, angle.cos(), angle.sin())
      entropies[first] + entropies[second] - entropy.estimate(a) - entropy.estimate(b)
    })

    if gains.find_max_by(gain => gain) is some(best) and gains[best] >= needed {
      return (second, trial_turns[best])
    }
  }

  none
}
