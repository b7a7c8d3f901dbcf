// One column of metal between the two dies, and the rules for what it does there.
//
// Every height is a whole number of nanometers. All cells have the same area, so a height is also
// an amount of metal. Pressure and hardness are heights too, as the head of a liquid is.

pub const millimeter = 1_000_000
pub const max_metal = 10 * millimeter
pub const max_depth = millimeter

pub type Thickness = Int where 0 <= it <= max_metal
pub type Depth = Int where 0 <= it <= max_depth
pub type Face = obverse | reverse

// Metal that has nowhere left to go resists this many times as much as metal that's still rising.
const stiffness = 5

// A cell gains one unit of hardness for each `work_per_hardness` of metal that's pushed out of it.
const work_per_hardness = 4096
pub const max_work = 8000 * work_per_hardness

// Any gap that's smaller than this is too small to see, and isn't marked.
pub const visible_gap = 20_000

// Anything that's shallower than this is part of the field, and isn't a detail.
pub const detail_depth = 30_000

pub type Grain = Int where 1 <= it <= 10_000
pub type Work = Int where 0 <= it <= max_work

// `obverse` and `reverse` say how deep the two dies are cut here. `grain` is the cell's hardness
// when it's fully annealed, and `work` is how much has been pushed out of it since then.
pub data Cell {
  metal: Thickness = 0,
  obverse: Depth = 0,
  reverse: Depth = 0,
  grain: Grain = 1,
  work: Work = 0,
}

pub fn Cell.depth(self, face: Face) -> Depth {
  if face == :obverse { @obverse } else { @reverse }
}

// How much the cell holds when the flat fields of the dies are `opening` apart.
pub inline fn Cell.room(self, opening: Thickness) -> Int { opening + @obverse + @reverse }

pub inline fn Cell.is_tight(self, opening: Thickness) -> Bool { @metal >= @room(opening) }

pub inline fn Cell.hardness(self) -> Int {
  claim result >= @grain
  claim (result == @grain) == (@work < work_per_hardness)

  @grain + @work / work_per_hardness
}

// Pressure builds slowly while the metal rises into the engraving, and quickly once that's full.
pub inline fn Cell.pressure(self, opening: Thickness) -> Int {
  claim result >= 0
  claim (result == 0) == (@metal <= opening)
  claim if opening <= @metal <= @room(opening) { result == @metal - opening }
  claim if @is_tight(opening) {
    result == @obverse + @reverse + stiffness * (@metal - @room(opening))
  }

  max(@metal - opening, 0) + max(@metal - @room(opening), 0) * (stiffness - 1)
}

// How much metal leaves one cell for its neighbor. A diagonal neighbor is farther away, so it takes
// more pressure to reach.
pub inline fn outflow(from: Cell, to: Cell, opening: Thickness, is_diagonal: Bool) -> Thickness {
  spec drop = from.pressure(opening) - to.pressure(opening)
  spec is_crowded = from.metal > from.room(opening)

  claim if result > 0 {
    drop > from.hardness() and from.pressure(opening) > from.hardness()
  }

  // It stops short of relieving the pressure that moved it.
  claim if result > 0 {
    Cell { ..from, metal: from.metal - result }.pressure(opening) > from.hardness()
  }

  claim if result > 0 and to.is_tight(opening) { from.is_tight(opening) }
  claim if is_crowded and drop > 2 * from.hardness() + 10 and to.metal < max_metal { result > 0 }

  // A cell with no gap at all never gets one, though a gap that's too small to mark may grow. And
  // no hole is dug below the fields of the dies.
  claim if from.is_tight(opening) { from.metal - result >= from.room(opening) }
  claim if result > 0 { from.metal - result >= opening }
  claim to.metal + result <= max_metal

  resistance = if is_diagonal { from.hardness() * 181 / 128 } else { from.hardness() }
  excess = from.pressure(opening) - to.pressure(opening) - resistance
  if excess <= 0 { return 0 }

  // Each divisor moves about enough to bring the two cells to rest.
  spare = from.metal - from.room(opening)
  amount = match (from.is_tight(opening), to.is_tight(opening)) {
    (true, true) => min(excess / (stiffness + 2), spare)
    (true, false) => min(excess / (stiffness + 1), spare)
    (false, false) => excess * 2 / 3
    (false, true) => 0
  }

  min(amount, max_metal - to.metal)
}

pub inline fn Cell.give(edit self, amount: Thickness) {
  require amount <= @metal
  claim identical(self, Cell { ..old self, metal: old @metal - amount, work: @work })
  claim @work == min(old @work + amount, max_work)
  claim @hardness() >= (old self).hardness()

  @metal -= amount
  @work = min(@work + amount, max_work)
}

// The space that's left between the metal and one die. Both faces draw on the same metal, so they
// share a shortage in proportion to their depths. That's how one can starve the other.
pub fn Cell.gap(self, face: Face, opening: Thickness) -> Int {
  shortage = max(@room(opening) - @metal, 0)
  depths = @obverse + @reverse
  above = if shortage >= depths {
    @obverse + (shortage - depths) / 2
  } else {
    shortage * @obverse / depths
  }

  if face == :obverse { above } else { shortage - above }
}

pub fn Cell.is_detail(self, face: Face) -> Bool {
  claim result == if face == :obverse { @obverse >= detail_depth } else { @reverse >= detail_depth }

  @depth(face) >= detail_depth
}

pub fn Cell.is_unfilled(self, face: Face, opening: Thickness) -> Bool {
  claim result == (@depth(face) >= detail_depth and @gap(face, opening) >= visible_gap)

  // A cell that has all the metal it has room for is never marked, and nor is a flat die.
  claim if result { @metal < opening + @obverse + @reverse and @depth(face) > 0 }

  // A detail that the metal hasn't begun to enter is always marked.
  claim if @depth(face) >= detail_depth and @metal <= opening { result }

  @is_detail(face) and @gap(face, opening) >= visible_gap
}

// The metal and the two gaps account for all of the room in a cell.
pub proof fn gaps_add_up(cell: Cell, opening: Thickness) {
  spec above = cell.gap(:obverse, opening)
  spec below = cell.gap(:reverse, opening)

  claim above >= 0 and below >= 0
  claim above + below == max(opening + cell.obverse + cell.reverse - cell.metal, 0)
}

// Once the metal has reached the fields, each face takes the share of the shortage that its depth
// is of the two, to the nanometer. So a shallow cut is never blamed for a deep one's gap.
pub proof fn gaps_are_shared(cell: Cell, face: Face, opening: Thickness) {
  require opening <= cell.metal < cell.room(opening)

  spec gap = cell.gap(face, opening)
  spec depths = cell.obverse + cell.reverse

  claim (gap * depths - (cell.room(opening) - cell.metal) * cell.depth(face)).abs() < depths
  claim gap <= cell.depth(face)
}
