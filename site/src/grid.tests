import math { pi }

// How far a cell's center is from the middle of the grid, in millimeters.
pub fn from_center(spot: Int) -> F64 {
  (x, y) = (F64(spot % 192) - 95.5, F64(spot / 192) - 95.5)
  (x * x + y * y).sqrt() * 0.2
}

test "the coin is 32 mm across and the collar 37.6 mm, around the middle of the grid" {
  for spot in 0..cell_count {
    expect is_within(spot, design_radius) == (from_center(spot) <= 16.0)
    expect is_within(spot, collar_radius) == (from_center(spot) <= 18.8)
  }

  inside = List.filled_by(cell_count, spot => is_within(spot, collar_radius)).count(it => it)
  expect (F64(inside) * cell_millimeters.powi(2) - pi * 18.8 * 18.8).abs() < 2.0
}

test "each pair of neighbors inside the collar is swept just once, along its own axis" {
  (axis, right, down) = each((Axis.across, 1, 0), (:falling, 1, 1), (:down, 0, 1), (:rising, -1, 1))
  var swept = List<(Int, Int)>(), wanted = List<(Int, Int)>()
  for run in runs_along(axis) {
    for spot in run.first..=run.last { swept.push((spot, spot + run.step)) }
  }

  for spot in 0..cell_count {
    neighbor = spot + down * 192 + right
    if from_center(spot) <= 18.8 and from_center(neighbor) <= 18.8 { wanted.push((spot, neighbor)) }
  }

  expect swept == wanted
  expect axis.is_diagonal == (right != 0 and down != 0)
}
