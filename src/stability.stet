// Matches up the outputs of several restarts.
//
// Every restart rotates the same white signals, so the correlation between two outputs is just the
// dot product of their directions.

import math
import ./fast_ica { Output }

// One restart's outputs are perpendicular, so a direction can't have a correlation above the square
// root of 1/2 with two of them. Above that, matches are one to one with no assignment to solve.
pub type MinCorrelation = F64 where 0.71 <= it < 1.0

// Returns how closely each restart found this direction, from 0 to 1.
pub fn matches(direction: [F64], restarts: [List<Output>]) -> List<F64> {
  claim result.size == restarts.size
  claim every at, outputs in restarts { result[at] == best_match(direction, outputs) }

  restarts.map(outputs => best_match(direction, outputs))
}

// An output that hasn't settled is only passing by, so it's no evidence of a source.
pub fn best_match(direction: [F64], outputs: [Output]) -> F64 {
  claim 0.0 <= result <= 1.0
  claim result == 0.0
    or any output in outputs { output.is_settled and closeness(direction, output) >= result }
  claim result == 1.0 or every output in outputs {
    not (output.is_settled and closeness(direction, output) > result)
  }

  var best = 0.0
  for output in outputs {
    correlation = closeness(direction, output)
    if output.is_settled and correlation > best { best = correlation }
  }

  min(best, 1.0)  // Rounding can take a direction's match with itself just past 1.
}

fn closeness(direction: [F64], output: Output) -> F64 {
  math.dot(direction, output.direction).abs()
}

pub fn recurrences(matches: [F64], min_correlation: MinCorrelation) -> Size {
  matches.count(correlation => correlation >= min_correlation)
}

// Returns the restart whose outputs recur most often, or of several, the one that's matched most
// closely. An average of the restarts wouldn't be perpendicular, and so wouldn't rebuild the data.
pub fn most_typical(restarts: [List<Output>], min_correlation: MinCorrelation) -> Size {
  require not restarts.is_empty()
  claim result < restarts.size

  restarts.find_max_by(outputs => {
    all = outputs.flat_map(output => matches(output.direction, restarts))
    close = all.filter(correlation => correlation >= min_correlation)
    (close.size, math.sum(close))
  }) else panic("there's at least one restart")
}
