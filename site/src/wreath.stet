// A crown inside a wreath of laurel.
import math { pi }
import shading { Vec2, direction, vec2 }
import ./path { curve, mirrored, points }
import ./plate { Pen, Plate }

const radius: F32 = 52
const leaf_pairs = 8

// The right half of the crown.
const crown = "0,-22 8,-1 15,-17 18,2 29,-11 22,20 0,22"

pub fn draw(edit plate: Plate) {
  plate.cushion(points(crown) + mirrored(points(crown)).reversed(), 0.14, 0.38, 5)
  plate.line(curve("-22,18 0,20.5 22,18"), Pen { width: 9, depth: 0.42 })
  for k in -2..=2 {
    plate.bead(vec2(F32(k) * 8, 9.5), Pen { width: 5.5, depth: 0.11, mode: :model })
    plate.bead(vec2(F32(k) * 15, -25 + F32(k * k) * 2 + F32(k.abs()) * 2), Pen {
      width: 8,
      depth: 0.32,
    })
  }

  for side in [-1, 1] { grow_branch(edit plate, vec2(F32(side), 1)) }
  plate.bead(vec2(0, radius), Pen { width: 10, depth: 0.4 })
}

// `flip` turns a point on the right into one on the side that's being drawn.
fn grow_branch(edit plate: Plate, flip: Vec2) {
  plate.line(List.filled_by(30, k => along_branch(F32(k) / 29) * flip), Pen {
    width: 3.6,
    depth: 0.2,
  })

  plate.line(curve("0,52 8,60 16,61 23,66").map(at => at * flip), Pen {
    width: 6,
    depth: 0.24,
    taper: :leaf,
  })

  for k in 1..=leaf_pairs {
    base = along_branch(F32(k) / leaf_pairs)
    forward = -base.perpendicular() / radius
    for turn in [-0.75, 0.4] {
      tip = base + forward.rotate(direction(F32(turn))) * 21
      plate.leaf(base * flip, tip * flip, Pen { width: 9, depth: 0.3 })
    }

    plate.bead((base + forward * 10) * 0.98 * flip, Pen { width: 4.5, depth: 0.3 })
  }
}

// The branch runs from the bottom of the wreath, up its right side.
fn along_branch(share: F32) -> Vec2 { direction(pi / 2 - share * 2.65) * radius }
