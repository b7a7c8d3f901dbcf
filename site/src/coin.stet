// The metal between the dies. Other modules can only change a Coin through these methods, so its
// rules hold whatever they do.
import ./cell { Cell, Face, Thickness, max_metal, max_work, outflow }
import ./flow { has_flowed, is_no_softer }
import ./grid { Axis, Run, Spot, cell_count }

const runs: List<List<Run>> = Axis.all.map(grid.runs_along)

// The dies are stopped before they meet.
pub const min_opening = 400_000

// `opening` is the distance between the flat fields of the dies, and `blank_metal` is how much
// metal there was before the first blow. `trimmed_metal` is how much of that has been cut off, and
// `packed_opening` is the least opening with space for the rest.
pub type Coin {
  pub readonly cells: List<Cell>,
  pub readonly opening: Thickness,
  pub readonly blank_metal: Int,
  pub readonly trimmed_metal: Int = 0,
  pub readonly packed_opening: Thickness,
} where cells.size == cell_count
  // No metal is ever made or lost.
  claim @cells.sum(metal_in) + @trimmed_metal == @blank_metal and @trimmed_metal >= 0
  // None of it ever gets past the collar.
  claim is_inside_collar(@cells)
  // There's always space for all of it, though a single cell may have more than its room.
  claim space_between(@cells, @opening) >= @blank_metal - @trimmed_metal
  claim is_just_enough(@packed_opening, @cells, @blank_metal - @trimmed_metal)

fn metal_in(cell: Cell) -> Int { cell.metal }

spec fn is_inside_collar(cells: [Cell]) -> Bool {
  cells.size == cell_count and every spot in 0..cell_count {
    grid.is_within(spot, grid.collar_radius) or cells[spot].metal == 0
  }
}

// All the space inside the collar, with both engravings, when the fields are `opening` apart.
spec fn space_between(cells: [Cell], opening: Int) -> Int {
  range_list(0, cells.size).sum(spot => {
    if grid.is_within(spot, grid.collar_radius) {
      opening + cells[spot].obverse + cells[spot].reverse
    } else {
      0
    }
  })
}

spec fn is_just_enough(least: Thickness, cells: [Cell], metal: Int) -> Bool {
  every opening: Thickness {
    (space_between(cells, opening) >= metal) == (opening >= least)
  }
}

// What the engravings can't hold has to lie between the fields, spread over the whole collar.
fn opening_to_hold(metal: Int, cells: [Cell]) -> Thickness {
  require cells.size == cell_count
  proved require is_inside_collar(cells) and metal == cells.sum(metal_in)
  claim never panics
  claim is_just_enough(result, cells, metal)

  var area = 0, engraved = 0
  for spot, cell in cells {
    invariant area >= 0 and if spot > grid.spot_at(96, 96) { area > 0 }
    invariant engraved >= 0 and 0 <= cells[..spot].sum(metal_in) <= area * max_metal
    invariant every opening: Thickness {
      space_between(cells[..spot], opening) == area * opening + engraved
    }

    if not grid.is_within(spot, grid.collar_radius) { continue }
    area += 1
    engraved += cell.obverse + cell.reverse
  }

  max(metal - engraved, 0).ceil_div(area)
}

// The dies begin by resting on the thickest part of the blank.
pub fn Coin.new(take blank: List<Cell>) -> Coin {
  require blank.size == cell_count
  proved require is_inside_collar(blank)
  claim result.cells == blank and result.blank_metal == blank.sum(metal_in)
  claim result.trimmed_metal == 0

  blank_metal = blank.sum(metal_in)
  packed_opening = opening_to_hold(blank_metal, blank)
  var opening = packed_opening
  for cell in blank { opening = max(opening, cell.metal) }
  Coin { cells: blank, opening, blank_metal, packed_opening }
}

// Closing the dies raises the pressure, but moves nothing by itself.
pub fn Coin.close(edit self, distance: Thickness) {
  claim identical(self, Coin { ..old self, opening: @opening })
  claim @opening <= old @opening
  claim @opening >= min(old @opening, min_opening)

  // They go the whole distance, unless they reach their stop or the metal leaves them no space.
  claim @opening >= old @opening - distance
  claim if @opening > old @opening - distance {
    @opening <= min_opening or space_between(@cells, @opening - 1) < @blank_metal - @trimmed_metal
  }

  @opening = max(@opening - distance, min(@opening, max(min_opening, @packed_opening)))
}

// Whether the dies can close no further without leaving too little space for the metal.
pub fn Coin.is_packed(self) -> Bool {
  claim if @opening > 0 {
    result == (space_between(@cells, @opening - 1) < @blank_metal - @trimmed_metal)
  }

  @opening == @packed_opening
}

// Lets metal pass between every pair of neighbors along an axis. Metal travels more easily in the
// direction of a sweep, so callers take turns at going backward.
pub fn Coin.sweep(edit self, axis: Axis, is_backward: Bool) {
  claim never panics
  claim @blank_metal == old @blank_metal and @opening == old @opening
  claim @trimmed_metal == old @trimmed_metal
  claim has_flowed(old @cells, @cells, @opening)
  claim if is_at_rest(old @cells, @opening) { @cells == old @cells }
  claim stays_full(old @cells, @cells, @opening)

  rows = runs[Int(axis)]
  if is_backward {
    for run in reverse rows {
      for spot in reverse run.first..=run.last {
        prove 0 <= spot < cell_count and 0 <= spot + run.step < cell_count
        @exchange(spot, spot + run.step, axis.is_diagonal)
      }
    }
  } else {
    for run in rows {
      for spot in run.first..=run.last {
        prove 0 <= spot < cell_count and 0 <= spot + run.step < cell_count
        @exchange(spot, spot + run.step, axis.is_diagonal)
      }
    }
  }
}

spec fn is_at_rest(cells: [Cell], opening: Thickness) -> Bool {
  every cell in cells { cell.pressure(opening) <= cell.hardness() }
}

// A cell with no gap at all stays so. One whose gap is only too small to mark may still lose metal.
spec fn stays_full(before: [Cell], after: [Cell], opening: Thickness) -> Bool {
  before.size == after.size and every spot in 0..before.size {
    if before[spot].is_tight(opening) { after[spot].is_tight(opening) }
  }
}

fn Coin.exchange(edit self, a: Spot, b: Spot, is_diagonal: Bool) {
  proved require grid.is_pair(a, b)
  claim never panics
  claim @blank_metal == old @blank_metal and @opening == old @opening
  claim @trimmed_metal == old @trimmed_metal
  claim if is_at_rest(old @cells, @opening) { @cells == old @cells }
  claim has_flowed(old @cells, @cells, @opening)
  claim stays_full(old @cells, @cells, @opening)

  if @cells[a].pressure(@opening) > @cells[b].pressure(@opening) {
    @push(a, b, is_diagonal)
  } else {
    @push(b, a, is_diagonal)
  }
}

// This is the only code that moves metal.
inline fn Coin.push(edit self, from: Spot, to: Spot, is_diagonal: Bool) {
  proved require grid.is_pair(from, to)
  spec giver = old @cells[from]

  claim @cells[from].metal == giver.metal - outflow(giver, (old @cells)[to], @opening, is_diagonal)
  claim @cells[from].work == min(giver.work + giver.metal - @cells[from].metal, max_work)
  claim @cells[from].metal + @cells[to].metal == giver.metal + old @cells[to].metal
  claim has_flowed(old @cells, @cells, @opening)
  claim if giver.pressure(@opening) <= giver.hardness() { @cells == old @cells }
  claim every spot in 0..cell_count {
    spot == from or spot == to or @cells[spot] == (old @cells)[spot]
  }

  amount = outflow(@cells[from], @cells[to], @opening, is_diagonal)
  if amount == 0 { return }
  @cells[from].give(amount)
  @cells[to].metal += amount
}

// Heat undoes `percent` of the work that has hardened each cell.
pub fn Coin.anneal(edit self, percent: u8) {
  require percent <= 100
  claim @packed_opening == old @packed_opening
  claim @blank_metal == old @blank_metal and @opening == old @opening
  claim @trimmed_metal == old @trimmed_metal
  claim every spot in 0..cell_count { is_no_softer(@cells[spot], (old @cells)[spot]) }
  claim every spot in 0..cell_count { @cells[spot].metal == (old @cells)[spot].metal }
  claim if percent == 100 {
    every cell in @cells { cell.hardness() == cell.grain and cell.work == 0 }
  }

  for edit cell in @cells { cell.work = cell.work * (100 - percent) / 100 }
}

// Cuts off the rim, which makes space for the dies to close further.
pub fn Coin.trim(edit self) {
  spec before = old @cells

  claim never panics
  claim @blank_metal == old @blank_metal and @opening == old @opening

  // Only metal outside the design goes, and its hardness goes with it.
  claim every spot, was in before {
    if was.metal == 0
        or grid.is_within(spot, grid.design_radius)
        or max(was.obverse, was.reverse) >= cell.detail_depth {
      @cells[spot] == was
    } else {
      @cells[spot] == Cell { ..was, metal: 0, work: 0 }
    }
  }

  // The medal is none the worse for it.
  claim metal_under_design(@cells) == metal_under_design(before)
  claim every face: Face {
    @tally(face) == (old self).tally(face) and every spot, was in before {
      @cells[spot].is_unfilled(face, @opening) == was.is_unfilled(face, @opening)
    }
  }

  claim if not (old self).has_spare_metal() { self == old self }
  claim not @has_spare_metal()

  if not @has_spare_metal() { return }
  for spot, edit cell in @cells {
    if is_spare(cell, spot) {
      @trimmed_metal += cell.metal
      (cell.metal, cell.work) = (0, 0)
    }
  }

  @packed_opening = opening_to_hold(@blank_metal - @trimmed_metal, @cells)
}

// Whether it has been trimmed, and no blow has squeezed out a rim since.
pub fn Coin.has_cut_edge(self) -> Bool { @trimmed_metal > 0 and not @has_spare_metal() }

fn Coin.has_spare_metal(self) -> Bool {
  any spot in 0..cell_count { is_spare(@cells[spot], spot) }
}

// The design's edge runs through some cells of the rim, and a hand cut can make details of those.
// They'd be marked unfilled if they were emptied.
fn is_spare(cell: Cell, spot: Spot) -> Bool {
  cell.metal > 0
    and not grid.is_within(spot, grid.design_radius)
    and not (cell.is_detail(:obverse) or cell.is_detail(:reverse))
}

// The metal under the design, and the metal that has been squeezed out around it and is still on.
pub data Shares { coin: Int, rim: Int }

pub fn Coin.shares(self) -> Shares {
  claim result.coin + result.rim + @trimmed_metal == @blank_metal
  claim result.coin >= 0 and result.rim >= 0
  claim result.coin == metal_under_design(@cells) and result.rim == metal_in_rim(@cells)

  var coin = 0, rim = 0
  for spot, cell in @cells {
    invariant coin + rim == @cells[..spot].sum(metal_in)
    invariant coin == metal_under_design(@cells[..spot]) and rim == metal_in_rim(@cells[..spot])

    if grid.is_within(spot, grid.design_radius) { coin += cell.metal } else { rim += cell.metal }
  }

  Shares { coin, rim }
}

pub spec fn metal_under_design(cells: [Cell]) -> Int {
  range_list(0, min(cells.size, cell_count)).sum(spot => {
    if grid.is_within(spot, grid.design_radius) { cells[spot].metal } else { 0 }
  })
}

// The rim lies between the design and the collar.
pub spec fn metal_in_rim(cells: [Cell]) -> Int {
  range_list(0, min(cells.size, cell_count)).sum(spot => {
    is_rim =
      grid.is_within(spot, grid.collar_radius) and not grid.is_within(spot, grid.design_radius)
    if is_rim { cells[spot].metal } else { 0 }
  })
}

// How many cells of a face have some detail, and how many of those are unfilled.
pub data Tally { details: Size, unfilled: Size }

pub fn Coin.tally(self, face: Face) -> Tally {
  claim (result.unfilled == 0) == (every cell in @cells { not cell.is_unfilled(face, @opening) })
  claim 0 <= result.unfilled <= result.details
  claim is_percent_filled(result.percent_filled(), self, face)

  Tally {
    details: @cells.count(cell => cell.is_detail(face)),
    unfilled: @cells.count(cell => cell.is_unfilled(face, @opening)),
  }
}

// Whether this is the share of a face's details that aren't marked, rounded down.
pub spec fn is_percent_filled(percent: Int, coin: Coin, face: Face) -> Bool {
  details = coin.cells.count(cell => cell.is_detail(face))
  marked = coin.cells.count(cell => cell.is_unfilled(face, coin.opening))
  if details == 0 { percent == 100 } else { is_percentage(percent, details - marked, details) }
}

// Only one percentage is.
pub proof fn is_tallied(percent: Int, coin: Coin, face: Face) {
  require is_percent_filled(percent, coin, face)
  claim percent == coin.tally(face).percent_filled()
}

pub spec fn is_percentage(percent: Int, part: Int, whole: Int) -> Bool {
  percent * whole <= 100 * part < (percent + 1) * whole
}

// This rounds down, so it only reaches 100 when nothing is marked.
pub fn Tally.percent_filled(self) -> Int {
  claim never panics
  claim if 0 <= @unfilled <= @details { (result == 100) == (@unfilled == 0) and 0 <= result <= 100 }

  if @details == 0 { 100 } else { (@details - @unfilled) * 100 / @details }
}
