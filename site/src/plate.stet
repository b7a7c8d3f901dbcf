// A sheet of depths in millimeters, and the cuts that can be made in it. It's finer than the grid
// of metal, so that an engraving stays crisp.
import math { pi }
import shading { Vec2, saturate, sin, smoothstep, sqrt, vec2 }
import ./grid
import ./path

pub const dots_per_cell = 3
pub const side = grid.side * dots_per_cell
const dots_per_unit: F32 = F32(grid.design_radius * dots_per_cell) / 100

// How many of a design's units the plate is across.
pub const span: F32 = F32(side) / dots_per_unit

pub data Plate { depths: List<F32> = List.filled(side * side, 0) } where depths.size == side * side

// :cut goes down to a depth, and :model adds a depth to whatever has been cut already. That may be
// negative, for a groove in the finished relief.
pub type Mode = cut | model

// How a line's width changes from its start to its end.
pub type Taper = even | leaf | tail

pub data Pen { width: F32, depth: F32, mode: Mode = :cut, taper: Taper = :even }

fn to_dots(coordinate: F32) -> F32 { coordinate * dots_per_unit + F32(side) / 2 }
fn to_units(dot: Int) -> F32 { (F32(dot) + 0.5 - F32(side) / 2) / dots_per_unit }
fn dot_at(coordinate: F32) -> Int { to_dots(coordinate).to_int_clamped(0, side - 1) }

pub fn Plate.depth_at(self, at: Vec2) -> F32 { @depths[dot_at(at.y) * side + dot_at(at.x)] }

pub fn Plate.is_same_as(self, other: Plate) -> Bool {
  claim result == identical(self, other)

  for dot, depth in @depths {
    invariant every earlier in 0..dot { identical(@depths[earlier], other.depths[earlier]) }

    if depth.bits() != other.depths[dot].bits() { return false }
  }

  true
}

// Gives each dot in a rectangle the depth that `change` works out from its place and its old depth.
pub fn Plate.rework(edit self, low: Vec2, high: Vec2, change: fn(Vec2, F32) -> F32) {
  for row in dot_at(low.y)..=dot_at(high.y) {
    for column in dot_at(low.x)..=dot_at(high.x) {
      dot = row * side + column
      @depths[dot] = change(vec2(to_units(column), to_units(row)), @depths[dot])
    }
  }
}

fn Mode.apply(self, before: F32, depth: F32) -> F32 {
  if self == :cut { max(before, depth) } else { max(before + depth * saturate(before * 8), 0) }
}

fn Taper.width_at(self, share: F32) -> F32 {
  match self {
    :even => 1
    :leaf => 0.12 + 0.88 * sin(share * pi)
    :tail => 1 - 0.8 * share
  }
}

// Draws a line that's round in section.
pub fn Plate.line(edit self, points: [Vec2], pen: Pen) {
  var low = points[0], high = points[0]
  for point in points { (low, high) = (low.min(point), high.max(point)) }

  @rework(low - pen.width / 2, high + pen.width / 2, (at, before) => {
    (distance, share) = path.nearest(points, at)
    if distance * 2 >= pen.width { return before }
    width = pen.taper.width_at(share)
    fullness = max(1 - (distance * 2 / (width * pen.width)).powi(2), 0)
    pen.mode.apply(before, fullness * sqrt(width) * pen.depth)
  })
}

pub fn Plate.bead(edit self, center: Vec2, pen: Pen) { @line([center, center], pen) }

// A leaf is pointed at both ends, and has a vein down its middle.
pub fn Plate.leaf(edit self, base: Vec2, tip: Vec2, pen: Pen) {
  midrib = path.smooth([base, base.mix(tip, 0.5), tip])
  @line(midrib, Pen { ..pen, taper: :leaf })
  @line(midrib, Pen { width: 1.7, depth: -0.035, mode: :model, taper: :leaf })
}

// Models a soft oval swelling, or a hollow if `depth` is negative.
pub fn Plate.swell(edit self, center: Vec2, radii: Vec2, depth: F32) {
  @rework(center - radii, center + radii, (at, before) => {
    Mode.model.apply(before, depth * smoothstep(1, 0, ((at - center) / radii).length()))
  })
}

// Cuts a closed outline as a cushion, which is at least `edge` deep at its wall, and rounds down to
// `depth` over a distance of about `roundness`.
pub fn Plate.cushion(edit self, outline: [Vec2], edge: F32, depth: F32, roundness: F32) {
  wall = mask(outline).blurred(1)
  reach = (roundness * dots_per_unit / 2).to_int_clamped(1, side)
  body = wall.blurred(reach).blurred(reach)
  for dot, edit before in @depths {
    fullness = smoothstep(0, 1, (body.depths[dot] + 0.05) / 1.05).powi(2)
    before = max(before, wall.depths[dot] * (edge + (depth - edge) * fullness))
  }
}

// 1.0 inside an outline, and 0.0 outside it.
fn mask(outline: [Vec2]) -> Plate {
  var plate = Plate {}
  for row in 0..side {
    for pair in crossings(outline, to_units(row)).chunks(2) {
      for column in dot_at(pair[0])..=dot_at(pair[1]) {
        covered = min(to_dots(pair[1]), F32(column + 1)) - max(to_dots(pair[0]), F32(column))
        plate.depths[row * side + column] += saturate(covered)
      }
    }
  }

  plate
}

// Where an outline crosses a level line, from left to right.
fn crossings(outline: [Vec2], y: F32) -> List<F32> {
  var found = List<F32>()
  for k, from in outline {
    to = outline[(k + 1) % outline.size]
    if (from.y < y) != (to.y < y) { found.push(from.mix(to, (y - from.y) / (to.y - from.y)).x) }
  }

  found.sort_with((a, b) => a < b)
  found
}

fn Plate.blurred(self, reach: Int) -> Plate { @smeared(reach).smeared(reach) }

// Averages along each row, and writes it as a column, so doing it twice blurs both ways.
fn Plate.smeared(self, reach: Int) -> Plate {
  var smeared = Plate {}
  for row in 0..side {
    var sum: F32 = 0
    for column in -reach..side {
      if column + reach < side { sum += @depths[row * side + column + reach] }
      if column > reach { sum -= @depths[row * side + column - reach - 1] }
      if column >= 0 {
        smeared.depths[column * side + row] = sum / F32(2 * reach + 1)
      }
    }
  }

  smeared
}
