// The cells that the metal lies in. They come in rows from the top, as seen from the obverse.

pub const side = 192
pub const cell_count = side * side
pub const cells_per_millimeter = 5
pub const cell_millimeters = 1.0 / cells_per_millimeter

// These are measured in cells. Metal beyond the design is the squeezed-out rim, and none of it can
// pass the collar.
pub const blank_radius = 77
pub const design_radius = 80
pub const collar_radius = 94

pub type Spot = Int where 0 <= it < cell_count

pub fn spot_at(column: Int, row: Int) -> Spot { row * side + column }

// Whether a cell's center is within `radius` cells of the middle of the grid.
pub fn is_within(spot: Spot, radius: u8) -> Bool {
  (x, y) = (2 * (spot % side) + 1 - side, 2 * (spot / side) + 1 - side)
  x * x + y * y <= 4 * Int(radius) * radius
}

// A row of cells inside the collar, each of which has a neighbor there, `step` cells further on.
pub type Run { pub readonly first: Spot, pub readonly last: Spot, pub readonly step: u8 }
  claim every spot in @first..=@last { is_pair(spot, spot + @step) }

// Two cells inside the collar that touch, at a side or at a corner.
pub spec fn is_pair(a: Int, b: Int) -> Bool {
  0 <= a < cell_count
    and 0 <= b < cell_count
    and a != b
    and is_within(a, collar_radius)
    and is_within(b, collar_radius)
    and (a % side - b % side).abs() <= 1
    and (a / side - b / side).abs() <= 1
}

pub table Axis | step: u8 | is_diagonal: Bool {
  across       | 1        | false
  falling      | side + 1 | true
  down         | side     | false
  rising       | side - 1 | true
}

// All the pairs of neighbors along one axis.
pub fn runs_along(axis: Axis) -> List<Run> {
  claim every run in result { run.step == axis.step }

  var runs = List<Run>()
  for row in 0..side - 2 {
    spots = List.filled_by(side, column => spot_at(column, row)).filter(spot => {
      is_within(spot, collar_radius) and is_within(spot + axis.step, collar_radius)
    })

    if spots.first() is some(first) and spots.last() is some(last) {
      proof clears_the_sides(first)
      proof clears_the_sides(last)
      prove every spot in first..=last { is_pair(spot, spot + axis.step) } by {
        stays_inside(first, spot, last)
        stays_inside(first + axis.step, spot + axis.step, last + axis.step)
      }

      runs.push(Run { first, last, step: axis.step })
    }
  }

  runs
}

// The collar is round, so a row only crosses it once.
proof fn stays_inside(first: Spot, spot: Spot, last: Spot) {
  require first <= spot <= last and first / side == last / side
  require is_within(first, collar_radius) and is_within(last, collar_radius)
  claim is_within(spot, collar_radius)

  prove spot / side == first / side
  prove first % side <= spot % side <= last % side
}

proof fn clears_the_sides(spot: Spot) {
  require is_within(spot, collar_radius)
  claim 1 <= spot % side <= side - 2
}
