// A merchant ship under sail.
import shading { sin, vec2 }
import ./path { curve, points }
import ./plate { Pen, Plate }

const hull = "-55,2 -55,2 -36,14 0,18 36,14 58,0 58,0 48,24 28,39 0,42 -28,39 -46,25 -55,2"
const sail = "-28,-42 -28,-42 0,-45 30,-42 30,-42 38,-22 33,2 33,2 4,-3 -24,3 -24,3 -21,-20 -28,-42"

pub fn draw(edit plate: Plate) {
  rig(edit plate)
  plate.cushion(curve(sail), 0.1, 0.46, 10)
  for k in 1..6 {
    seam = path.between(curve("-28,-43 -21,-20 -24,2"), curve("30,-43 38,-22 33,0"), F32(k) / 6)
    plate.line(seam, Pen { width: 2.6, depth: -0.05, mode: :model })
  }

  plate.line(curve("-33,-42 0,-46 35,-42"), Pen { width: 4.5, depth: 0.36 })
  build_hull(edit plate)
  for row in 0..3 { roll_wave(edit plate, row) }
}

fn rig(edit plate: Plate) {
  plate.line(points("0,20 0,-66"), Pen { width: 4.4, depth: 0.26 })
  plate.line(curve("0,-62 9,-64 17,-59 29,-60"), Pen { width: 8, depth: 0.22, taper: :tail })
  for rope in [
    "-31,-42 -49,6", "-24,3 -30,16", "33,2 40,13", "34,-42 55,1", "0,-57 -27,-44", "0,-57 26,-44",
  ] {
    plate.line(points(rope), Pen { width: 2, depth: 0.11 })
  }
}

fn build_hull(edit plate: Plate) {
  plate.cushion(curve(hull), 0.14, 0.5, 7)
  for k in 0..3 {
    plank = path.between(
      curve("-51,14 -32,25 0,28 32,25 53,12"),
      curve("-42,28 -27,36 0,39 27,36 44,27"),
      F32(k) / 2,
    )
    plate.line(plank, Pen { width: 2.4, depth: -0.06, mode: :model })
  }

  for k in -3..=3 {
    plate.bead(vec2(F32(k) * 10.5, 21 - F32(k * k) * 0.42), Pen {
      width: 8.5,
      depth: 0.13,
      mode: :model,
    })
  }

  post = Pen { width: 8, depth: 0.32, taper: :tail }
  plate.line(curve("-50,12 -58,-4 -58,-16 -51,-19 -48,-13 -52,-11"), post)
  plate.line(curve("52,12 60,-3 61,-15 56,-21"), post)
}

fn roll_wave(edit plate: Plate, row: Int) {
  reach = 52 - F32(row) * 11
  wave = List.filled_by(50, k => {
    x = (F32(k) / 24.5 - 1) * reach
    vec2(x, 44 + F32(row) * 8.5 + sin(x * 0.36 + F32(row) * 2) * 2.2)
  })

  plate.line(wave, Pen { width: 5.5, depth: 0.26, taper: :leaf })
}
