import random
import ./helpers { are_perpendicular, bell_shaped, dot, rows_are_near }

type Side = Int where 1 <= it <= 8

expect product([[1.0, 2.0], [0.0, -1.0]], [[1.0, 0.0, 2.0], [3.0, 1.0, 0.0]])
  == [[7.0, 2.0, 2.0], [-3.0, -1.0, 0.0]]

expect transposed([[1.0, 2.0, 3.0], [4.0, 5.0, 6.0]]) == [[1.0, 4.0], [2.0, 5.0], [3.0, 6.0]]
expect peak([1.0, -3.0, 2.0]) == 3.0
expect leading([0.5, 1.0, -1.000000001]) == 1 and leading([0.5, 1.0, -1.00001]) == 2
expect greatest_tie(1.0, [0.5, 1.0000009, 1.0000002, 1.0000011]) == 1.0000009
expect greatest_tie(1.0, [0.9999999, 2.0]) == 1.0
expect length([3e300, -4e300]).is_near(5e300, 1e286)
expect length([3e-300, -4e-300]).is_near(5e-300, 1e-314)

test "the axes have the lengths of the singular values" {
  lengths = axes([[3.0, 0.0], [4.0, 5.0]]).rows.map(row => dot(row, row)).sorted()
  expect lengths[0].is_near(5.0, 1e-12) and lengths[1].is_near(45.0, 1e-12)
}

test "the axes are perpendicular, and a rotation of the rows" (seed: u32, rows: Side, width: Side) {
  var rng = random.new(seed)
  original = bell_shaped(edit rng, rows, width)
  found = axes(original)
  expect are_perpendicular(found.rotation, 1.0)
  expect rows_are_near(product(found.rotation, original), found.rows, 1e-12)
  for i, row in found.rows {
    for other in found.rows[..i] { expect dot(row, other).abs() < 1e-12 }
  }
}

test "the axes of 64 rows are perpendicular too" {
  var rng = random.new(1)
  units = axes(bell_shaped(edit rng, 64, 64)).rows.map(row => {
    size = dot(row, row).sqrt()
    row.map(value => value / size)
  })

  expect are_perpendicular(units, 1.0)
}

test "the nearest rotation undoes a stretch" (seed: u32, side: Side) {
  var rng = random.new(seed)
  rotation = axes(bell_shaped(edit rng, side, side)).rotation
  factor = bell_shaped(edit rng, side, side + 4)
  stretch = product(factor, transposed(factor))
  expect nearest_rotation(product(stretch, rotation)) is some(found)
    and rows_are_near(found, rotation, 1e-9)
}

test "a singular matrix has no nearest rotation" {
  expect nearest_rotation([[1.0, 2.0], [3.0, 6.0]]) is none
  expect nearest_rotation([[0.0]]) is none
}
