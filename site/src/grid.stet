// The cells that the metal lies in. They come in rows from the top, as seen from the obverse.

pub const side = 192
pub const cell_count = side * side
pub const cell_millimeters = 0.2

// These are measured in cells. Metal beyond the design is the squeezed-out rim, and none of it can
// pass the collar.
pub const blank_radius = 77
pub const design_radius = 80
pub const collar_radius = 94

pub type Spot = Int where 0 <= it < cell_count

pub fn spot_at(column: Int, row: Int) -> Spot { row * side + column }

// Whether a cell's center is within `radius` cells of the middle of the grid.
pub fn is_within(spot: Spot, radius: u8) -> Bool {
  (x, y) = (2 * (spot % side) + 1 - side, 2 * (spot / side) + 1 - side)
  x * x + y * y <= 4 * Int(radius) * radius
}

// A row of cells inside the collar, each of which has a neighbor there, `step` cells further on.
pub data Run { first: Spot, last: Spot, step: u8 }

pub table Axis | step: u8 | is_diagonal: Bool {
  across       | 1        | false
  falling      | side + 1 | true
  down         | side     | false
  rising       | side - 1 | true
}

// All the pairs of neighbors along one axis.
pub fn runs_along(axis: Axis) -> List<Run> {
  var runs = List<Run>()
  for row in 0..side - 2 {
    spots = List.filled_by(side, column => spot_at(column, row)).filter(spot => {
      is_within(spot, collar_radius) and is_within(spot + axis.step, collar_radius)
    })

    if spots.first() is some(first) and spots.last() is some(last) {
      runs.push(Run { first, last, step: axis.step })
    }
  }

  runs
}
