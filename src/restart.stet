// One restart, from a random start to its outputs: FastICA, and then two escapes from the blends of
// sources that it can end on.

import ./entropy_escape
import ./fast_ica { Output }
import ./matrix { Matrix }
import ./timing { Timing }
import ./timing_escape

// Returns an output for each of the starting directions. `timing` is that of the white signals,
// which all restarts share.
pub fn run(signals: Matrix, timing: Timing, start: Matrix, max_iterations: Int) -> List<Output> {
  claim result.size == start.size

  by_contrasts = fast_ica.iterate(signals, start, max_iterations)
  by_entropy = entropy_escape.unblend(by_contrasts, signals, max_iterations)
  timing_escape.unblend(by_entropy, signals, timing, max_iterations)
}
