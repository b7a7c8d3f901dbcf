// An owl on a branch, under a crescent moon.
import math { tau }
import shading { Vec2, direction, vec2 }
import ./path { curve, mirrored }
import ./plate { Pen, Plate }

// The owl faces the viewer, so each part is given for its right half.
const body = "0,-16 17,-15 27,0 27,20 18,39 9,48 7,62 0,64"
const head = "0,-52 13,-53 26,-62 26,-62 26,-47 29,-32 23,-16 11,-10 0,-9"

pub fn draw(edit plate: Plate) {
  plate.cushion(whole(curve(body)), 0.08, 0.4, 11)
  for side in [-1, 1] { fold_wing(edit plate, vec2(F32(side), 1)) }
  fluff_breast(edit plate)
  plate.cushion(whole(curve(head)), 0.12, 0.48, 7)
  for side in [-1, 1] { open_eye(edit plate, vec2(F32(side), 1)) }
  plate.line(curve("0,-31 0,-24 0,-16"), Pen { width: 8, depth: 0.14, mode: :model, taper: :tail })
  perch(edit plate)
  plate.line(curve("-45,-40 -54,-30 -53,-18 -42,-12"), Pen { width: 7, depth: 0.24, taper: :leaf })
}

fn whole(half: [Vec2]) -> List<Vec2> { half + mirrored(half).reversed() }

// `flip` turns a point on the right into one on the side that's being drawn.
fn open_eye(edit plate: Plate, flip: Vec2) {
  center = vec2(13, -33) * flip
  plate.swell(center, vec2(14, 14), -0.13)
  ring = List.filled_by(25, k => center + direction(F32(k) * tau / 24) * 9.5)
  plate.line(ring, Pen { width: 3.2, depth: 0.09, mode: :model })
  plate.bead(center, Pen { width: 11, depth: 0.15, mode: :model })
  brow = curve("1,-34 6,-44 16,-49 25,-59").map(point => point * flip)
  plate.line(brow, Pen { width: 5, depth: 0.08, mode: :model, taper: :leaf })
}

fn fold_wing(edit plate: Plate, flip: Vec2) {
  (inner, outer) = (curve("19,-13 18,5 16,24 9,44"), curve("23,-12 33,2 33,22 22,45"))
  for k in 0..4 {
    feather = path.between(inner, outer, F32(k) / 3).map(point => point * flip)
    plate.line(feather, Pen { width: 7.5, depth: 0.46 - F32(k) * 0.06, taper: :leaf })
  }

  for toe in 0..3 {
    claw = [vec2(8, 42) * flip, vec2(3.5 + F32(toe) * 4.5, 53) * flip]
    plate.line(claw, Pen { width: 5, depth: 0.44, taper: :tail })
  }
}

fn fluff_breast(edit plate: Plate) {
  for row in 0..7 {
    count = 4 - row % 2 - row / 5 * 2
    for k in 0..count {
      top = vec2((F32(k) - F32(count - 1) / 2) * 7, F32(row) * 6.2 - 7)
      plate.line([top + vec2(0, 6), top], Pen { width: 6, depth: 0.06, mode: :model, taper: :tail })
    }
  }
}

fn perch(edit plate: Plate) {
  plate.line(curve("-44,50 -20,48 10,49 34,44 47,27 51,2 47,-22"), Pen {
    width: 8,
    depth: 0.3,
    taper: :tail,
  })

  leaf = Pen { width: 8, depth: 0.24 }
  for line in [
    "47,27 62,14", "49,18 39,3", "51,4 63,-10", "50,-4 38,-18", "47,-20 48,-40", "-34,49 -46,33",
    "-40,50 -58,38",
  ] {
    ends = path.points(line)
    plate.leaf(ends[0], ends[1], leaf)
  }
}
