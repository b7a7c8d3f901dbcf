// A die: the design that's wanted, and the depths that it comes to in steel.
import ./border
import ./carving { Dab }
import ./cell { Depth, Face, max_depth, millimeter }
import ./grid
import ./motifs { Motif }
import ./plate { Plate, dots_per_cell }

// How deep a motif is cut, as a percentage of the depth that it was drawn at.
pub type Relief = Int where 30 <= it <= 180

pub data Design { motif: Motif, legend: Text, relief: Relief = 100 }

// `dabs` are the cuts that were made by hand, on top of the design. `drawing` is the motif alone,
// which is slow to draw and so is kept. `steel` is the finished die, laid out as it reads on the
// coin.
pub type Die {
  pub readonly design: Design,
  pub readonly dabs: List<Dab> = [],
  drawing: Plate,
  pub readonly steel: Plate,
}

pub fn Die.new(design: Design) -> Die {
  drawing = design.motif.draw()
  Die { design, steel: sink(drawing, design, []), drawing }
}

pub fn Die.recut(edit self, design: Design) {
  if design.motif != @design.motif { @drawing = design.motif.draw() }
  @steel = sink(@drawing, design, @dabs)
  @design = design
}

pub fn Die.carve(edit self, dab: Dab) {
  dab.cut(edit @steel)
  @dabs.push(dab)
}

pub fn Die.replace_dabs(edit self, take dabs: List<Dab>) {
  @steel = sink(@drawing, @design, dabs)
  @dabs = dabs
}

fn sink(drawing: Plate, design: Design, dabs: [Dab]) -> Plate {
  var steel = Plate {
    depths: drawing.depths.map(depth => min(depth * F32(design.relief) / 100, 1)),
  }

  border.engrave(edit steel, border.legend_of(design.legend))
  for dab in dabs { dab.cut(edit steel) }
  steel
}

// The mean depth over each cell of metal. The reverse is struck from below, so what's on its left
// lies behind the right of the obverse.
pub fn Die.cell_depths(self, face: Face) -> List<Depth> {
  List.filled_by(grid.cell_count, spot => {
    (column, row) = (spot % grid.side, spot / grid.side)
    @mean_depth(if face == :obverse { column } else { grid.side - 1 - column }, row)
  })
}

fn Die.mean_depth(self, column: Int, row: Int) -> Depth {
  var sum: F32 = 0
  for y in row * dots_per_cell..(row + 1) * dots_per_cell {
    for x in column * dots_per_cell..(column + 1) * dots_per_cell {
      sum += @steel.depths[y * plate.side + x]
    }
  }

  (sum * millimeter / F32(dots_per_cell * dots_per_cell)).to_int_clamped(0, max_depth)
}
