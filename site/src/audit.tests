// A slow, plain account of what the world should be showing. It's written from README.md, and calls
// none of the rules that it checks.
import math { pi }
import ./cell { Cell, Face }
import ./die { Die }
import ./plate { Plate }
import ./workshop { Piece, Workshop }
import ./world { World }

// How far a cell's center is from the middle of the grid, in millimeters.
pub fn from_center(spot: Int) -> F64 {
  (x, y) = (F64(spot % 192) - 95.5, F64(spot / 192) - 95.5)
  (x * x + y * y).sqrt() * 0.2
}

// Each cell is as deep as the mean of its nine dots, to 2 nanometers.
pub fn expect_depths(depths: [cell.Depth], steel: Plate, face: Face) {
  var wanted = List.filled(192 * 192, 0.0)
  for dot, depth in steel.depths {
    x = if face == :obverse { dot % 576 } else { 575 - dot % 576 }
    wanted[dot / 576 / 3 * 192 + x / 3] += F64(depth) * 1e6 / 9.0
  }

  for spot, depth in wanted { expect (F64(depths[spot]) - depth).abs() < 2.0 }
}

// The coin lies on the steel that's drawn with it, which is what the page's fields describe.
pub fn expect_dies_fit(world: World) {
  piece = world.bench.shop.piece
  expect_depths(piece.coin.cells.map(cell => cell.obverse), piece.steel[0], :obverse)
  expect_depths(piece.coin.cells.map(cell => cell.reverse), piece.steel[1], :reverse)
  for k, design in world.bench.settings.designs {
    var afresh = Die(design)
    for dab in world.bench.shop.dies[k].dabs { afresh.carve(dab) }
    expect world.bench.shop.dies[k].steel == afresh.steel
  }

  expect world.bench.shop.are_dies_changed
    == (piece.steel != world.bench.shop.dies.map(die => die.steel))
}

// The gap against one die, in nanometers. `other` is the depth of the die behind it.
fn gap_in(cell: Cell, depth: F64, other: F64, field: Int) -> F64 {
  risen = F64(cell.metal - field)
  if risen < 0.0 { depth - risen / 2.0 } else { depth * max(1.0 - risen / (depth + other), 0.0) }
}

// The share of a face's details whose gap is less than `gap` nanometers, rounded down.
fn percent_within(piece: Piece, face: Face, gap: F64) -> Int {
  var details = 0, filled = 0
  for cell in piece.coin.cells {
    (depth, other) = if face == :obverse {
      (cell.obverse, cell.reverse)
    } else {
      (cell.reverse, cell.obverse)
    }

    if depth < 30_000 { continue }
    details += 1
    if gap_in(cell, F64(depth), F64(other), piece.coin.opening) < gap { filled += 1 }
  }

  filled * 100 / details
}

pub fn expect_figures_fit(world: World) {
  (piece, readout) = (world.bench.shop.piece, world.bench.readout)
  density = [19.3, 10.5, 8.8][Int(world.bench.settings.blank.alloy)]
  var coin = 0.0, rim = 0.0, space = 0.0
  for spot, cell in piece.coin.cells {
    centigrams = F64(cell.metal) / 1e6 * 0.04 * density / 10.0
    if from_center(spot) <= 16.0 { coin += centigrams } else { rim += centigrams }
    if from_center(spot) <= 18.8 {
      space += F64(readout.field + cell.obverse + cell.reverse)
    } else {
      expect cell.metal == 0
    }
  }

  weights = readout.weights
  expect (F64(weights.coin) - coin).abs() < 0.501 and (F64(weights.rim) - rim).abs() < 1.001
  trimmed = F64(piece.coin.trimmed_metal) / 1e6 * 0.04 * density / 10.0
  expect (F64(weights.trimmed) - trimmed).abs() < 1.001
  expect (F64(weights.blank) - coin - rim - trimmed).abs() < 0.501
  expect space >= F64(piece.coin.cells.sum(cell => cell.metal)) and readout.field >= 400_000

  // A blank is a disc of about 30.6 mm, and as thick as it was asked to be.
  disc = pi * 15.3 * 15.3 * F64(world.bench.settings.blank.tenths) / 10.0 * density / 10.0
  expect 0.97 < F64(weights.blank) / disc < 1.03

  // A gap is a whole number of nanometers, so one that's within 1 of the limit may go either way.
  for k, face in Face.all {
    expect percent_within(piece, face, 19_999.0)
      <= readout.filled[k]
      <= percent_within(piece, face, 20_001.0)
  }
}

// A Scene only copies the cells or the steel again when their numbers change.
pub fn expect_changes_noted(before: Workshop, after: Workshop) {
  if after.coin_revision == before.coin_revision { expect after.piece.coin == before.piece.coin }
  if after.piece.number == before.piece.number { expect after.piece.steel == before.piece.steel }
  for k, revision in after.die_revisions {
    if revision == before.die_revisions[k] { expect after.dies[k].steel == before.dies[k].steel }
  }
}

// All the metal outside the 32 mm design has gone with its hardness, unless a detail needs it, and
// has been counted. Nothing else has changed.
pub fn expect_trimmed(was: Piece, now: Piece) {
  var cut_off = 0
  for spot, cell in was.coin.cells {
    if from_center(spot) <= 16.0 or max(cell.obverse, cell.reverse) >= 30_000 {
      expect now.coin.cells[spot] == cell
    } else {
      expect now.coin.cells[spot] == Cell { ..cell, metal: 0, work: 0 }
      cut_off += cell.metal
    }
  }

  expect now.coin.trimmed_metal == was.coin.trimmed_metal + cut_off
  expect (now.coin.opening, now.coin.blank_metal) == (was.coin.opening, was.coin.blank_metal)
  expect now == Piece { ..was, coin: now.coin }
}

// A coin stays on the bench with all its metal unless it's due to be trimmed, or makes way for a
// new blank. If it had been struck, it's then in the tray.
pub fn expect_coin_kept(before: Workshop, after: Workshop, is_trim_due: Bool) {
  (was, now) = (before.piece, after.piece)
  if now.number != was.number {
    expect now.blows == 0 and now.coin.opening == now.blank.tenths * 100_000
    expect was.blows == 0 or after.tray.keepsakes[0].piece == was
    return
  }

  if is_trim_due { return expect_trimmed(was, now) }
  expect now.coin.cells.sum(cell => cell.metal) == was.coin.cells.sum(cell => cell.metal)
  for spot, cell in now.coin.cells {
    earlier = was.coin.cells[spot]
    if cell.work < earlier.work { expect before.activity == :heat }
    if cell.metal != earlier.metal { expect before.activity == :blow }
    if cell.metal < earlier.metal {
      overfull = max(earlier.metal - now.coin.opening - cell.obverse - cell.reverse, 0)
      expect earlier.metal - now.coin.opening + 4 * overfull > earlier.grain + earlier.work / 4096
    }
  }
}
