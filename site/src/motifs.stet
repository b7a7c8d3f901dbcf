// The pictures that a die can start from.
import math { tau }
import shading { Vec2, direction }
import ./owl
import ./plate { Pen, Plate }
import ./portrait
import ./ship
import ./wreath

pub table Motif | label: Str {
  portrait      | "Portrait"
  owl           | "Owl"
  ship          | "Ship"
  wreath        | "Wreath"
  star          | "Star"
  plain         | "Nothing"
}

// Each is drawn as it reads on the coin, and is about half a millimeter deep at its deepest.
pub fn Motif.draw(self) -> Plate {
  var plate = Plate {}
  match self {
    :portrait => portrait.draw(edit plate)
    :owl => owl.draw(edit plate)
    :ship => ship.draw(edit plate)
    :wreath => wreath.draw(edit plate)
    :star => draw_star(edit plate)
    :plain => {}
  }

  plate
}

fn draw_star(edit plate: Plate) {
  for k in 0..16 {
    outward = direction(F32(k) * tau / 16)
    ray = [outward * 20, outward * (if k % 2 == 0 { 64 } else { 52 })]
    plate.line(ray, Pen { width: 9, depth: 0.35, taper: :tail })
  }

  plate.bead(Vec2.zero(), Pen { width: 26, depth: 0.5 })
}
