// What's going on inside the metal, as a texture: where it's flowing, its pressure and its
// hardness.
import gpu
import graphics as g
import shading { Rgb, Rgba, Vec2, rgb, rgba, smoothstep, tanh, transparent, vec2 }
import ./cell { Cell, Face, Thickness, outflow }
import ./grid
import ./textures { cell_at, millimeters }

// What the faces of the coin are colored by.
pub table Lens | label: Str | hint: Str {
  gaps         | "Gaps"     | "Blue where a detail hasn't filled"
  pressure     | "Pressure" | "From violet, where the metal is slack, to yellow"
  hardness     | "Hardness" | "From violet, where the metal is soft, to yellow"
  bare         | "Bare"     | "Just the metal"
}

// `flow` is less than 1.0 each way, and the others are 1.0 when they're about as high as they get.
pub data Stress { flow: Vec2, pressure: F32, hardness: F32 }

// `uv` is a place on a face, as that face reads.
pub fn Stress.at(texture: g.Texture, face: Face, uv: Vec2) -> Stress {
  Stress.of(texture.sample((uv - 0.5) * flip(face) + 0.5), face)
}

fn Stress.of(texel: Rgba, face: Face) -> Stress {
  Stress { flow: texel.rg() * flip(face), pressure: texel.b, hardness: texel.a }
}

// The texture is laid out as the obverse is, so the reverse sees it in a mirror.
fn flip(face: Face) -> Vec2 {
  vec2(if face == :obverse { 1 } else { -1 }, 1)
}

pub fn draw(edit frame: g.Frame, cells: gpu.Buffer<Cell>, opening: Thickness) -> g.Texture {
  frame.render_to_texture(grid.side, grid.side, transparent, (edit pass) => {
    pass.fill_with_alpha(
      :replace,
      pixel => texel_at(cells.items(), pixel.column(), pixel.row(), opening),
    )
  })
}

fn texel_at(cells: [Cell], x: Int, y: Int, opening: Thickness) -> Rgba {
  here = cell_at(cells, x, y)
  across = net_flow(cell_at(cells, x - 1, y), here, opening)
    + net_flow(here, cell_at(cells, x + 1, y), opening)
  down = net_flow(cell_at(cells, x, y - 1), here, opening)
    + net_flow(here, cell_at(cells, x, y + 1), opening)
  flow = vec2(across, down).normalize_or_zero() * tanh(min(vec2(across, down).length() / 900, 5))
  rgba(
    flow.x,
    flow.y,
    millimeters(here.pressure(opening)) / 1.05,
    (F32(here.hardness()) / F32(here.grain) - 1) / 1.5,
  )
}

fn net_flow(a: Cell, b: Cell, opening: Thickness) -> F32 {
  F32(outflow(a, b, opening, false)) - F32(outflow(b, a, opening, false))
}

// Goes from violet through red to pale yellow.
pub fn scale_color(level: F32) -> Rgb {
  rgb(0.07, 0.02, 0.2)
    .mix(rgb(0.8, 0.05, 0.12), smoothstep(0, 0.45, level))
    .mix(rgb(1.3, 0.45, 0.03), smoothstep(0.4, 0.75, level))
    .mix(rgb(1.6, 1.4, 0.6), smoothstep(0.7, 1.1, level))
}
