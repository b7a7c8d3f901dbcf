import math { pi }
import ./audit { from_center }

test "the coin is 32 mm across and the collar 37.6 mm, around the middle of the grid" {
  for spot in 0..cell_count {
    expect is_within(spot, design_radius) == (from_center(spot) <= 16.0)
    expect is_within(spot, collar_radius) == (from_center(spot) <= 18.8)
  }

  inside = List.filled_by(cell_count, spot => is_within(spot, collar_radius)).count(it => it)
  expect (F64(inside) * cell_millimeters.powi(2) - pi * 18.8 * 18.8).abs() < 2.0
}

test "each pair of neighbors inside the collar is swept just once, along its own axis" {
  (axis, right, down) = each((Axis.across, 1, 0), (:falling, 1, 1), (:down, 0, 1), (:rising, -1, 1))
  var swept = List<(Int, Int)>(), wanted = List<(Int, Int)>()
  for run in runs_along(axis) {
    for spot in run.first..=run.last { swept.push((spot, spot + run.step)) }
  }

  for spot in 0..cell_count {
    neighbor = spot + down * 192 + right
    if from_center(spot) <= 18.8 and from_center(neighbor) <= 18.8 { wanted.push((spot, neighbor)) }
  }

  expect swept == wanted
  expect axis.is_diagonal == (right != 0 and down != 0)
}
