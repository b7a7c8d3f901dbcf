// The pictures of the coin's insides and surfaces, from which each frame is drawn.
import gpu
import graphics as g
import ./cell { Cell, Face }
import ./relief
import ./stress
import ./workshop { Trial }

// The lists are for the obverse and then the reverse. `steel` is that of the dies that began it.
pub data Maps { surfaces: List<g.Texture>, steel: List<g.Texture>, stress: g.Texture }

pub fn Maps.draw(
  edit frame: g.Frame,
  trial: Trial,
  cells: gpu.Buffer<Cell>,
  steel: List<g.Texture>,
) -> Maps {
  surfaces = Face.all.map(face => {
    patches = relief.draw_patches(edit frame, cells, face, trial.coin.opening)
    relief.draw_surface(edit frame, patches, steel[Int(face)], trial)
  })

  Maps { surfaces, steel, stress: stress.draw(edit frame, cells, trial.coin.opening) }
}
