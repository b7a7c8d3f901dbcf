import math { tau }
import ./coin { sample }

test "only the empty cells outside the design are drawn as other than they are" {
  var cells = sample().cells
  (notch, detail) = (grid.spot_at(96, 16), grid.spot_at(176, 96))
  for spot, edit cell in cells {
    if grid.is_within(spot, design_radius) and spot != notch { cell.metal = 1000 }
  }

  cells[detail].metal = 7
  for spot, cell in carried_outward(cells) {
    if grid.is_within(spot, design_radius) or spot == detail {
      expect cell == cells[spot]
    } else {
      // Where the metal stops short of the edge, there's none to carry on.
      is_past_notch = spot % side == 96 and spot < notch
      if is_past_notch {
        expect cell.metal == 0
      } else if spot > notch + 9 {
        expect cell.metal == 1000
      }
    }
  }
}

test "a cut edge is a circle of 32 mm, whichever way it's measured" (degrees: u16) {
  for (millimeters, is_covered) in [(F32(15.98), true), (F32(16.02), false)] {
    uv = shading.direction(F32(degrees % 360) * tau / 360) * (millimeters / 38.4) + 0.5
    expect (cut(rgba(0, 0, 0, 1), uv).a > 0.5) == is_covered
  }
}
