// A die: the design that's wanted, and the depths that it comes to in steel.
import ./border
import ./carving { Dab }
import ./cell { Depth, Face, max_depth, millimeter }
import ./grid { Spot }
import ./motifs { Motif }
import ./plate { Plate, dots_per_cell }

pub const min_relief = 30
pub const max_relief = 180

// What a die's Depth slider sets: how deep its motif is cut, as a percentage of the depth that it
// was drawn at. Saved dies call it `relief` too. A cell's `Depth` is in nanometers.
pub type Relief = Int where min_relief <= it <= max_relief

pub data Design { motif: Motif, legend: Text, relief: Relief = 100 }

// All that it takes to make a die again.
pub data Pattern { design: Design, dabs: List<Dab> = [] }

// What both dies look like, with the obverse first. This is all that's saved of them.
pub type Patterns = [Pattern; 2]

// `dabs` are the cuts that were made by hand, on top of the design. `drawing` is the motif alone,
// which is slow to draw and so is kept, and `uncut` is the whole design. `steel` is the finished
// die, laid out as it reads on the coin.
pub type Die {
  pub readonly design: Design,
  pub readonly dabs: List<Dab> = [],
  drawing: Plate,
  uncut: Plate,
  pub readonly steel: Plate,
}
  // However it got here, the steel is what its design and its cuts would make afresh.
  claim identical(@drawing, @design.motif.draw())
  claim identical(@uncut, engrave(@drawing, @design))
  claim identical(@steel, carved(@uncut, @dabs))

pub fn Die.new(design: Design) -> Die {
  drawing = design.motif.draw()
  uncut = engrave(drawing, design)
  Die { design, drawing, steel: uncut, uncut }
}

pub fn Die.pattern(self) -> Pattern { Pattern { design: @design, dabs: @dabs } }

pub fn Die.recut(edit self, design: Design) {
  if design.motif != @design.motif { @drawing = design.motif.draw() }
  @uncut = engrave(@drawing, design)
  @steel = sink(@uncut, @dabs)
  @design = design
}

pub fn Die.carve(edit self, dab: Dab) {
  dab.cut(edit @steel)
  @dabs.push(dab)
}

pub fn Die.carve_each(edit self, dabs: [Dab]) {
  for dab in dabs { @carve(dab) }
}

pub fn Die.replace_dabs(edit self, take dabs: List<Dab>) {
  @steel = sink(@uncut, dabs)
  @dabs = dabs
}

fn sink(take steel: Plate, dabs: [Dab]) -> Plate {
  claim identical(result, carved(old steel, dabs))

  for dab in dabs { dab.cut(edit steel) }
  steel
}

// The steel after each of these cuts in turn.
spec fn carved(steel: Plate, dabs: [Dab]) -> Plate {
  last = dabs.last() else return steel
  with_cut(carved(steel, dabs[..dabs.size - 1]), last)
}

// `carved` can't call `Dab.cut`, which edits the steel. So this makes the cut in a copy.
fn with_cut(take steel: Plate, dab: Dab) -> Plate {
  claim never panics

  dab.cut(edit steel)
  steel
}

fn engrave(drawing: Plate, design: Design) -> Plate {
  var steel = Plate {
    depths: drawing.depths.map(depth => min(depth * F32(design.relief) / 100, 1)),
  }

  border.engrave(edit steel, border.legend_of(design.legend))
  steel
}

pub fn cell_depths(steel: Plate, face: Face) -> List<Depth> {
  claim result.size == grid.cell_count
  claim every spot in 0..grid.cell_count { result[spot] == depth_over(steel, face, spot) }

  List.filled_by(grid.cell_count, spot => depth_over(steel, face, spot))
}

// The mean depth over one cell of metal. The reverse is struck from below, so what's on its left
// lies behind the right of the obverse.
pub fn depth_over(steel: Plate, face: Face, spot: Spot) -> Depth {
  claim never panics

  column = if face == :obverse { spot % grid.side } else { grid.side - 1 - spot % grid.side }
  row = spot / grid.side
  var sum: F32 = 0
  for y in row * dots_per_cell..(row + 1) * dots_per_cell {
    for x in column * dots_per_cell..(column + 1) * dots_per_cell {
      sum += steel.depths[y * plate.side + x]
    }
  }

  (sum * millimeter / F32(dots_per_cell * dots_per_cell)).to_int_clamped(0, max_depth)
}
