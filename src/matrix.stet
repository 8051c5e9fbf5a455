// The few matrix operations that unmixing needs. A matrix is a list of rows of one length.

import math

pub type Matrix = List<List<F64>>

// Jacobi's method needs about ten sweeps. The limit is for rows that depend on each other, whose
// leftovers keep shrinking but never become perpendicular.
const max_sweeps = 60

// Two rows count as perpendicular when the cosine between them is no larger than this.
const perpendicular_cosine = 1e-15

// A matrix counts as singular when its shortest axis is this small beside its longest.
const singular_ratio = 1e-12

// A value ties with a larger one if it's at least this fraction of it.
const tie_ratio = 0.999999

pub fn identity(size: Size) -> Matrix {
  List.filled_by(size, row => List.filled_by(size, column => if row == column { 1.0 } else { 0.0 }))
}

pub fn transposed(rows: [List<F64>]) -> Matrix {
  first = rows.first() else return []
  List.filled_by(first.size, column => rows.map(row => row[column]))
}

// It doesn't square the values, which could overflow or underflow.
pub fn length(vector: [F64]) -> F64 {
  var total = 0.0
  for value in vector { total = total.hypot(value) }
  total
}

// Returns the largest magnitude among the values, or 0 if there are none.
pub fn peak(values: [F64]) -> F64 {
  claim if values.all(value => value.is_finite()) { is_peak(values, result) }

  var largest = 0.0
  for value in values { largest = max(largest, value.abs()) }
  largest
}

spec fn is_peak(values: [F64], largest: F64) -> Bool {
  if values.is_empty() { return largest == 0.0 }
  values.all(value => value.abs() <= largest) and values.any(value => value.abs() == largest)
}

// Returns the position of the value of largest magnitude, or of the first that ties with it.
// Rounding the values wouldn't do, since two that differ by noise can round different ways.
pub fn leading(values: [F64]) -> Size {
  require not values.is_empty(), values.all(value => value.is_finite())
  claim is_leading(values, result)

  tie = tie_ratio * peak(values)
  values.find_where(value => value.abs() >= tie) else panic("the peak ties with itself")
}

// The value at this position is within a millionth of the largest, and no earlier one is.
pub spec fn is_leading(values: [F64], leader: Int) -> Bool {
  0 <= leader < values.size
    and (every other in values { values[leader].abs() >= 0.999999 * other.abs() })
    and every earlier in values[..leader] {
      any other in values { earlier.abs() < 0.999999 * other.abs() }
    }
}

// Returns the greatest of the lengths that this one ties with, or this one if none is greater.
pub fn greatest_tie(own: F64, lengths: [F64]) -> F64 {
  claim identical(result, own) or 0.999999 * result <= own < result

  var greatest = own
  for other in lengths {
    if other > greatest and own >= tie_ratio * other { greatest = other }
  }

  greatest
}

pub simd fn add_scaled(edit total: [F64], factor: F64, values: [F64]) {
  require total.size == values.size
  claim every at in 0..total.size { identical(total[at], (old total)[at] + factor * values[at]) }

  for at in 0..total.size { total[at] += factor * values[at] }
}

// Returns the sum of the rows, each multiplied by its factor.
pub fn blend(factors: [F64], rows: [List<F64>]) -> List<F64> {
  require factors.size == rows.size
  claim rows.all(row => row.size == result.size)
  claim every at, value in result {
    identical(value, weighted_sum(0.0, factors, column_of(rows, at)))
  }

  first = rows.first() else return []
  var total = List.filled(first.size, 0.0)
  for index, row in rows {
    invariant every at, value in total {
      identical(value, weighted_sum(0.0, factors, column_of(rows, at)[..index]))
    }

    add_scaled(edit total, factors[index], row)
  }

  total
}

pub spec fn column_of(rows: [List<F64>], at: Int) -> [F64] {
  rows.map(row => row.get(at) else F64.nan())
}

// Adds each value times its factor to the start, in order.
pub spec fn weighted_sum(start: F64, factors: [F64], values: [F64]) -> F64 {
  last = values.last() else return start
  index = values.size - 1
  weighted_sum(start, factors, values[..index]) + (factors.get(index) else F64.nan()) * last
}

pub fn product(left: [List<F64>], right: [List<F64>]) -> Matrix {
  left.map(factors => blend(factors, right))
}

// A matrix's singular value decomposition, in no particular order. The rotation times the matrix
// gives these rows, which are perpendicular to each other.
pub data Axes { rotation: Matrix, rows: Matrix }

// Uses the one-sided Jacobi method, which turns pairs of rows until all are perpendicular.
pub fn axes(take rows: Matrix) -> Axes {
  claim result.rotation.size == (old rows).size and result.rows.size == (old rows).size
  claim every row in result.rotation { row.size == (old rows).size }

  var turned = rows, rotation = identity(turned.size)
  for _ in 0..max_sweeps {
    var has_turned = false
    for second in 1..turned.size {
      for first in 0..second {
        (cosine, sine) = squaring_turn(turned[first], turned[second]) else continue
        turn_rows(edit turned, first, second, cosine, sine)
        turn_rows(edit rotation, first, second, cosine, sine)
        has_turned = true
      }
    }

    if not has_turned { break }
  }

  Axes { rotation, rows: turned }
}

// Returns the cosine and sine of the smallest turn that makes two rows perpendicular, or none if
// they already are.
fn squaring_turn(a: [F64], b: [F64]) -> (F64, F64)? {
  (a_squared, b_squared, overlap) = (math.dot(a, a), math.dot(b, b), math.dot(a, b))
  if overlap.abs() <= perpendicular_cosine * a_squared.sqrt() * b_squared.sqrt() { return none }

  ratio = (b_squared - a_squared) / (2.0 * overlap)
  tangent = (1.0 / (ratio.abs() + ratio.hypot(1.0))).copysign(ratio)
  cosine = 1.0 / tangent.hypot(1.0)
  (cosine, cosine * tangent)
}

pub simd fn turn(edit a: [F64], edit b: [F64], cosine: F64, sine: F64) {
  require a.size == b.size

  for at in 0..a.size {
    (a[at], b[at]) = (cosine * a[at] - sine * b[at], sine * a[at] + cosine * b[at])
  }
}

pub fn turn_rows(edit rows: [List<F64>], first: Int, second: Int, cosine: F64, sine: F64) {
  rows.edit_two(first, second, (edit a, edit b) => turn(edit a, edit b, cosine, sine))
}

// Returns the matrix with perpendicular rows of length 1 that's closest to a square one. A singular
// matrix has no single closest one, and gives none.
pub fn nearest_rotation(take square: Matrix) -> Matrix? {
  claim if result is some(nearest) { nearest.size == (old square).size }

  Axes { rotation, rows } = axes(square)
  shortest_allowed = singular_ratio * peak(rows.map(row => length(row)))
  var units = Matrix()
  for row in rows {
    size = length(row)
    if size <= shortest_allowed { return none }
    units.push(row.map(value => value / size))
  }

  product(transposed(rotation), units)
}
