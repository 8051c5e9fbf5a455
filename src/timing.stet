// Measures how white signals follow one another in time.
//
// Separate machines aren't correlated at any delay. Two blends of them are, so long as the machines
// differ in pitch or rhythm, and one turn removes that at every delay (Belouchrani and others,
// 1997).

import math
import parallel
import ./matrix { Matrix }

// In samples. The long ones tell slow or close pitches apart. Delays that were all multiples of one
// number couldn't tell some pitches apart at all.
const delays = [1, 2, 3, 5, 8, 13, 21, 34, 55, 89, 144, 233, 377, 610]

// Samples are taken this many at a time, so that they stay in the cache for all of the pairs.
const block_size = 512

// A link under this is ignored. It's what two tones have when they're turned by about 2 degrees, or
// a fan and a motor that knocks by about 5.
pub const faint_link = 0.04

// For each delay, how each of the signals correlates with each of them that much later.
pub type Timing { correlations: List<Matrix> }

pub fn Timing.new(signals: [List<F64>]) -> Timing {
  Timing { correlations: parallel.map(delays, delay => correlations_at(signals, delay)) }
}

// The recording is taken to wrap around, so that every delay uses all of its samples.
fn correlations_at(signals: [List<F64>], delay: Int) -> Matrix {
  var all = List.filled(signals.size, List.filled(signals.size, 0.0)), start = 0
  size = (signals.first() else return all).size
  while start < size {
    later = (start + delay) % size
    count = min(block_size, size - max(start, later))
    for row, a in signals {
      for column, b in signals {
        all[row][column] += math.dot(a[start..start + count], b[later..later + count]) / F64(size)
      }
    }

    start += count
  }

  all
}

// Returns the timing of these blends of the signals, without reading their samples again.
pub fn Timing.of_blends(self, directions: Matrix) -> Timing {
  columns = matrix.transposed(directions)
  Timing {
    correlations: @correlations.map(each => {
      matrix.product(matrix.product(directions, each), columns)
    }),
  }
}

// How closely two signals follow one another. It's the root mean square of their correlations, with
// either one leading.
pub fn Timing.link(self, a: Int, b: Int) -> F64 {
  squares = math.sum_of(@correlations, each => each[a][b].powi(2) + each[b][a].powi(2))
  (squares / F64(2 * delays.size)).sqrt()
}

// The square root of the sum of every pair's squared link.
pub fn Timing.total_link(self) -> F64 {
  var total = 0.0
  for b in 1..@correlations[0].size {
    for a in 0..b { total += @link(a, b).powi(2) }
  }

  total.sqrt()
}

// Returns the smallest turn that leaves two signals least linked (Cardoso and Souloumiac, 1996), or
// none if their timing is so alike that any turn makes only a faint difference.
pub fn Timing.best_turn(self, a: Int, b: Int) -> F64? {
  var squared_gaps = 0.0, squared_links = 0.0, overlap = 0.0
  for each in @correlations {
    (gap, link) = ((each[a][a] - each[b][b]) / 2.0, (each[a][b] + each[b][a]) / 2.0)
    squared_gaps += gap * gap
    squared_links += link * link
    overlap += gap * link
  }

  if ((squared_gaps + squared_links) / F64(delays.size)).sqrt() < faint_link { return none }
  -(2.0 * overlap).atan2(squared_gaps - squared_links) / 4.0
}

// Follows a matrix.turn of two of the signals.
pub fn Timing.turn(edit self, a: Int, b: Int, cosine: F64, sine: F64) {
  for edit each in @correlations {
    matrix.turn_rows(edit each, a, b, cosine, sine)
    for edit row in each {
      (row[a], row[b]) = (cosine * row[a] - sine * row[b], sine * row[a] + cosine * row[b])
    }
  }
}
