// The edge of a trimmed coin. Its cells end in steps, so it's drawn as if they went on past the
// design, and that picture is then cut to a true circle.
import shading { Rgba, Vec2, rgba, saturate, vec2 }
import ./cell { Cell }
import ./grid { Spot, design_radius, side }

// The cell at this radius always has its center inside the design.
const last_radius: F32 = design_radius - 0.75

// Each empty cell outside the design becomes a copy of the one at the edge, in line with it.
pub fn carried_outward(cells: [Cell]) -> List<Cell> {
  List.filled_by(grid.cell_count, spot => {
    is_emptied = cells[spot].metal == 0 and not grid.is_within(spot, design_radius)
    cells[if is_emptied { at_edge(spot) } else { spot }]
  })
}

fn at_edge(spot: Spot) -> Spot {
  outward = (vec2(F32(spot % side), F32(spot / side)) - F32(side - 1) / 2).normalize_or_zero()
  at = outward * last_radius + F32(side) / 2
  grid.spot_at(at.x.to_int_clamped(0, side - 1), at.y.to_int_clamped(0, side - 1))
}

// Cuts a texel of a Surface. Its cover falls to a half at the circle, about as steeply as it does
// at any other edge, so that the outline is as smooth. Its mark ends there too, or the slice would
// show it all across the collar.
pub fn cut(surface: Rgba, uv: Vec2) -> Rgba {
  inside = design_radius - (uv - 0.5).length() * side
  rgba(
    surface.r,
    surface.g,
    surface.b * saturate(0.6 + inside),
    min(surface.a, saturate(0.5 + inside / 4)),
  )
}
