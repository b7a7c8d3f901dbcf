// The surfaces of the coin and of the dies, as textures for the shaders to light.
import gpu
import graphics as g
import shading { Rgba, Vec2, exp, rgba, saturate, smoothstep, sqrt, transparent, vec2 }
import ./cell { Cell, Face, Thickness, millimeter }
import ./cut_edge
import ./grid
import ./plate { Plate }
import ./workshop { Piece }

pub const dot_millimeters: F32 = F32(grid.cell_millimeters) / plate.dots_per_cell

// The grid's width in millimeters.
pub const width: F32 = dot_millimeters * plate.side

const sampler = g.Sampler { repeats: false }

pub fn millimeters(height: Int) -> F32 { F32(height) / millimeter }

// The die's depth is in the red channel.
pub fn steel_texture(steel: Plate) -> g.Texture {
  texture = g.create_writable_texture(plate.side, plate.side, sampler: sampler)
  redraw_steel(texture, steel)
  texture
}

pub fn redraw_steel(texture: g.Texture, steel: Plate) {
  depths = gpu.Buffer.of(steel.depths)
  texture.fill((column, row) => rgba(depths.items()[row * plate.side + column], 0, 0, 1))
}

// What a face is like over one cell. `rise` is how far the metal stands above the field, and `gap`
// is how far it is from the die. `mark` and `cover` run from 0.0 to 1.0.
pub data Patch { rise: F32, gap: F32, mark: F32, cover: F32 }

pub fn Patch.of(texel: Rgba) -> Patch {
  Patch { rise: texel.r, gap: texel.g, mark: texel.b, cover: texel.a }
}

// What a face is like at one dot. `roughness` is 0.0 where the die has polished it.
pub data Surface { height: F32, roughness: F32, mark: F32, cover: F32 }

pub fn Surface.of(texel: Rgba) -> Surface {
  Surface { height: texel.r, roughness: texel.g, mark: texel.b, cover: texel.a }
}

// The Patches of one face, laid out as it reads when it's turned toward the viewer.
pub fn draw_patches(
  edit frame: g.Frame,
  cells: gpu.Buffer<Cell>,
  face: Face,
  opening: Thickness,
) -> g.Texture {
  frame.render_to_texture(grid.side, grid.side, transparent, (edit pass) => {
    pass.fill_with_alpha(:replace, pixel => {
      column = if face == :obverse { pixel.column() } else { grid.side - 1 - pixel.column() }
      patch_at(cells.items(), column, pixel.row(), face, opening)
    })
  })
}

// The Surface of one face, given the steel that struck it.
pub fn draw_surface(
  edit frame: g.Frame,
  patches: g.Texture,
  steel: g.Texture,
  piece: Piece,
  has_cut_edge: Bool,
) -> g.Texture {
  polish = saturate(millimeters(piece.blank.thickness() - piece.coin.opening) * 12)
  frame.render_to_texture(plate.side, plate.side, transparent, sampler: sampler, (edit pass) => {
    pass.fill_with_alpha(:replace, pixel => {
      surface = surface_at(
        Patch.of(smoothly(patches, pixel.uv)),
        steel.load(pixel.column(), pixel.row()).r,
        polish,
      )
      if has_cut_edge { cut_edge.cut(surface, pixel.uv) } else { surface }
    })
  })
}

pub fn cell_at(cells: [Cell], column: Int, row: Int) -> Cell {
  cells[row.clamp(0, grid.side - 1) * grid.side + column.clamp(0, grid.side - 1)]
}

fn patch_at(cells: [Cell], column: Int, row: Int, face: Face, opening: Thickness) -> Rgba {
  // The outline is averaged over the neighbors, which hides the corners of the cells.
  var cover: F32 = 0
  for y in row - 2..=row + 2 {
    for x in column - 2..=column + 2 {
      cover += saturate(F32(cell_at(cells, x, y).metal) / F32(opening)) / 25
    }
  }

  here = cell_at(cells, column, row)
  gap = here.gap(face, opening)
  mark: F32 = if here.is_unfilled(face, opening) { 1 } else { 0 }
  rgba(millimeters(max(here.depth(face) - gap, 0)), millimeters(min(gap, millimeter)), mark, cover)
}

fn smoothly(patches: g.Texture, uv: Vec2) -> Rgba {
  (a, b) = (vec2(0.45, 0.2) / grid.side, vec2(-0.2, 0.45) / grid.side)
  (
    patches.sample(uv + a) + patches.sample(uv - a) + patches.sample(uv + b)
      + patches.sample(uv - b)
  ) / 4
}

// The metal takes the die's finest lines where it's pressed home, and elsewhere it's cut off at the
// height that it has risen to.
fn surface_at(patch: Patch, depth: F32, polish: F32) -> Rgba {
  ceiling = patch.rise + min(patch.rise * 3, 0.3) * exp(patch.gap / -0.014)
  height = min(depth, ceiling)
  roughness = max(smoothstep(0, 0.02, depth - height), 1 - polish)
  shoulder = sqrt(saturate((patch.cover - 0.4) / 0.6))
  rgba((height + 0.5) * shoulder - 0.5, roughness, patch.mark, patch.cover)
}
