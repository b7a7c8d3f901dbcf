// A head in profile, with a laurel wreath and her hair in a knot.
import shading { direction, vec2 }
import ./path { curve }
import ./plate { Pen, Plate, Taper }

const head = """
  -5,-60 15,-57 28,-47 34,-35 37,-24 38.6,-17 38.8,-12.5 42.5,-3.5 47.2,5.5 46.4,8.8 41,10.6 41,10.6
  40.4,13.5 42.2,17 41.2,18.8 38.4,20 38.4,20 40.6,22.2 40,24.6 37.2,27.2 38.2,32.5 36.4,37.6
  29.5,40.2 20,39.4 14.5,43 12.5,52 14.5,62 19,71 19,71 7,69 -8,63 -20,61.5 -30,60 -30,60 -24.5,46
  -22,31 -27,17 -42,0 -47,-22 -41,-43 -25,-56 -5,-60
  """

const hair = """
  32,-42 32,-42 26,-34 18,-29 13,-20 5,-13 -3,-11 -10,-6 -11,6 -17,17 -27,22 -41,10 -51,-12 -49,-38
  -33,-58 -8,-66 15,-62 28,-53 32,-42
  """

const wreath = "-38,2 -29,-17 -15,-36 1,-51 15,-62"
const knot = vec2(-54, 6)

pub fn draw(edit plate: Plate) {
  plate.cushion(curve(head), 0.07, 0.36, 11)
  model_face(edit plate)
  model_eye(edit plate)
  plate.cushion(curve(hair), 0.14, 0.5, 8)
  comb_hair(edit plate)
  model_ear(edit plate)
  tie_knot(edit plate)
  lay_wreath(edit plate)
}

fn ridge(width: F32, depth: F32, taper: Taper = :leaf) -> Pen {
  Pen { width, depth, mode: :model, taper }
}

fn model_face(edit plate: Plate) {
  plate.swell(vec2(15, 8), vec2(27, 27), 0.15)                    // The cheek.
  plate.swell(vec2(24, -27), vec2(17, 17), 0.06)                  // The forehead.
  plate.swell(vec2(31, 32), vec2(10, 9), 0.09)                    // The chin.
  plate.swell(vec2(-6, 47), vec2(15, 24), 0.06)                   // The neck.
  plate.swell(vec2(31.5, 20.5), vec2(5, 6), -0.035)               // The corner of the mouth.
  plate.line(curve("-7,10 -1,25 10,35 27,42"), ridge(12, -0.06))  // The shadow of the jaw.

  plate.line(curve("36,-17 38.5,-5 43,4 45,9"), ridge(7, 0.04))
  plate.swell(vec2(38.5, 6), vec2(5.5, 4.6), 0.075)
  plate.line(curve("37.5,8.8 40,8 43.5,8.6"), ridge(2.4, -0.06))

  plate.line(curve("32,20 37,18 43,16.8"), ridge(3.8, 0.05))
  plate.line(curve("33,21.4 37.5,22.6 41.5,22.8"), ridge(4.2, 0.055))
  plate.line(curve("30.5,20.2 35,20.3 41,19.8"), ridge(1.8, -0.06))
}

fn model_eye(edit plate: Plate) {
  plate.swell(vec2(30, -10), vec2(12, 8.5), -0.1)
  plate.swell(vec2(28, -9), vec2(6, 4.2), 0.07)
  plate.line(curve("17,-14.5 24,-18 32,-18.6 38,-16"), ridge(3.4, 0.04))
  plate.line(curve("19.5,-8 25,-11.2 30,-12.2 34,-10.6"), ridge(2.4, 0.06))
  plate.line(curve("20.5,-8 26,-6.2 32.5,-6.2"), ridge(1.9, 0.04))
  plate.bead(vec2(30.2, -9), ridge(3, -0.05, :even))
}

fn model_ear(edit plate: Plate) {
  plate.swell(vec2(-4, -1), vec2(5.5, 8), -0.08)
  plate.line(curve("0,-6 -4,-9.5 -8.5,-6.5 -8.5,1 -4.5,7 -1,7"), ridge(3.8, 0.1, :even))
  plate.bead(vec2(-2, 12), ridge(3.6, 0.09, :even))
  plate.line(curve("-2,13 -2,19 -2,25"), ridge(5.5, 0.13))
}

// The locks run between two guides, and each has a wave of its own.
fn comb_hair(edit plate: Plate) {
  comb(
    edit plate,
    "30,-42 19,-31 10,-19 -6,-13 -15,4 -29,18",
    "22,-55 9,-48 -2,-35 -15,-23 -25,-6 -40,8",
    5,
  )
  comb(
    edit plate,
    "6,-60 -9,-49 -22,-34 -33,-16 -42,-2",
    "-4,-64 -27,-59 -43,-44 -50,-24 -48,-4",
    6,
  )
}

fn comb(edit plate: Plate, from: Str, to: Str, count: Int) {
  for k in 0..count {
    var lock = path.between(curve(from), curve(to), F32(k) / F32(count - 1))
    for step, edit point in lock { point += direction(F32(step) * 0.85 + F32(k) * 0.5) * 0.9 }
    plate.line(lock, ridge(4.4, 0.075))
  }
}

fn tie_knot(edit plate: Plate) {
  plate.bead(knot, Pen { width: 29, depth: 0.42 })
  coil = List.filled_by(50, k => knot + direction(F32(k) * 0.37) * (13 - F32(k) * 0.25))
  plate.line(coil, ridge(4, 0.08, :even))

  ribbon = Pen { width: 6, depth: 0.2, taper: :leaf }
  plate.line(curve("-42,13 -40,27 -46,38 -41,51"), ribbon)
  plate.line(curve("-39,13 -33,27 -35,39 -31,50"), ribbon)
}

fn lay_wreath(edit plate: Plate) {
  stem = curve(wreath)
  for k in 0..stem.size - 2 by 3 {
    forward = (stem[k + 1] - stem[k]).normalize_or_zero()
    for side in [-1, 1] {
      tip = stem[k] + forward.rotate(direction(F32(side) * 0.55)) * 18
      plate.leaf(stem[k], tip, Pen { width: 7.5, depth: 0.14, mode: :model })
    }
  }
}
