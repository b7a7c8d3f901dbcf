// The pictures of the coin's insides and surfaces, from which each frame is drawn.
import gpu
import graphics as g
import ./cell { Cell, Face }
import ./coin { Coin }
import ./cut_edge
import ./textures
import ./stress
import ./workshop { Piece }

// A coin's cells, as the GPU draws them.
pub type Metal { cells: gpu.Buffer<Cell>, has_cut_edge: Bool }

pub fn Metal.of(coin: Coin) -> Metal {
  if not coin.has_cut_edge() {
    return Metal { cells: gpu.Buffer.of(coin.cells), has_cut_edge: false }
  }

  Metal { cells: gpu.Buffer.of(cut_edge.carried_outward(coin.cells)), has_cut_edge: true }
}

// The lists are for the obverse and then the reverse. `steel` is that of the dies that began it.
pub data Maps { surfaces: List<g.Texture>, steel: List<g.Texture>, stress: g.Texture }

pub fn Maps.draw(edit frame: g.Frame, piece: Piece, metal: Metal, steel: List<g.Texture>) -> Maps {
  surfaces = Face.all.map(face => {
    patches = textures.draw_patches(edit frame, metal.cells, face, piece.coin.opening)
    textures.draw_surface(edit frame, patches, steel[Int(face)], piece, metal.has_cut_edge)
  })

  Maps { surfaces, steel, stress: stress.draw(edit frame, metal.cells, piece.coin.opening) }
}
