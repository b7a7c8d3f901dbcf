import math { pi }
import random
import ./audit { from_center }
import ./blank { Blank, Tenths }
import ./cell { Depth, millimeter }

// A blank between dies that are flat, apart from a round hollow in the obverse.
pub fn sample(
  hollow: Depth = 0,
  grain: cell.Grain = 1000,
  metal: Thickness = 2 * millimeter,
) -> Coin {
  Coin(List.filled_by(cell_count, spot => Cell {
    metal: if grid.is_within(spot, grid.blank_radius) { metal } else { 0 },
    obverse: if grid.is_within(spot, 8) { hollow } else { 0 },
    grain,
  }))
}

fn squeeze(edit coin: Coin, distance: Thickness, rounds: Int) {
  coin.close(distance)
  for round in 0..rounds {
    for axis in Axis.all { coin.sweep(axis, round % 2 == 0) }
  }
}

const middle = grid.spot_at(96, 96)

test "squeezed metal flows into a hollow and fills it" {
  var coin = sample(hollow: 300_000)
  expect coin.tally(:obverse).percent_filled() == 0
  squeeze(edit coin, 100_000, 40)
  expect coin.cells[middle].metal >= 2_200_000
  expect coin.tally(:obverse).percent_filled() == 100
}

test "a touch that's too light to pass the metal's hardness moves nothing" {
  var coin = sample(hollow: 300_000)
  squeeze(edit coin, 200, 2)
  expect coin.cells == sample(hollow: 300_000).cells
  squeeze(edit coin, 10, 2)
  expect coin.cells != sample(hollow: 300_000).cells
}

test "metal is squeezed out into a rim, evenly all round, and stays inside the collar" {
  var coin = sample()
  expect coin.shares().rim == 0
  squeeze(edit coin, 650_000, 120)
  expect coin.shares().rim > coin.blank_metal / 10
  expect coin.shares().coin + coin.shares().rim == sample().cells.sum(cell => cell.metal)
  for spot, cell in coin.cells {
    if grid.is_within(spot, 86) { expect cell.metal >= coin.opening }
    if not grid.is_within(spot, grid.collar_radius) { expect cell.metal == 0 }
  }
}

test "flowing hardens the metal, and heat softens it without moving any" {
  var coin = sample()
  squeeze(edit coin, 300_000, 20)
  edge = grid.spot_at(170, 96)
  worked = copy coin.cells[edge]
  expect worked.hardness() > 1200

  coin.anneal(50)
  expect 1000 < coin.cells[edge].hardness() < worked.hardness()
  coin.anneal(100)
  expect coin.cells[edge] == Cell { ..worked, work: 0 }
}

test "a trim empties the cells outside the 32 mm design, hardness and all, and touches no other" {
  var coin = sample(hollow: 300_000)
  squeeze(edit coin, 650_000, 40)
  before = copy coin
  coin.trim()
  for spot, cell in before.cells {
    expect coin.cells[spot] == if from_center(spot) <= 16.0 { cell } else { Cell { grain: 1000 } }
  }

  expect coin.trimmed_metal == before.shares().rim > 0
  expect (coin.opening, coin.blank_metal) == (before.opening, before.blank_metal)
}

test "a trim changes nothing where there's no rim" {
  var coin = sample()
  if each(false, true) {
    squeeze(edit coin, 650_000, 40)
    coin.trim()
  }

  before = copy coin
  coin.trim()
  expect coin == before
}

test "dies that the metal has stopped close again after a trim, until a new rim fills the collar" {
  var coin = sample()
  for _ in 0..2 {
    squeeze(edit coin, 2 * millimeter, 200)
    expect coin.is_packed() and coin.shares().rim > coin.blank_metal / 10
    coin.trim()
    expect not coin.is_packed()
  }

  coin.close(2 * millimeter)
  volume = F64(coin.shares().coin) / 1e6 * 0.04
  expect (F64(coin.opening) / 1e6 - volume / area_within(18.8)).abs() < 0.01
}

test "the dies stop before they meet" {
  var coin = sample(metal: 500_000)
  coin.close(5 * millimeter)
  expect coin.opening == min_opening
}

// A round recess with a flat bottom. Its radius is in cells, and may be wider than the collar.
data Recess { radius: u8, depth: Depth }

fn Recess.depths(self) -> List<Depth> {
  List.filled_by(cell_count, spot => if grid.is_within(spot, @radius) { @depth } else { 0 })
}

fn area_within(radius: F64) -> F64 { pi * radius * radius }

// The part that's inside the collar, in cubic millimeters.
fn Recess.volume(self) -> F64 {
  area_within(min(F64(@radius) * 0.2, 18.8)) * F64(@depth) / 1e6
}

test "the dies stop where plain geometry says that the collar is full" (
  tenths: Tenths,
  above: Recess,
  below: Recess,
  seed: u16,
) {
  blank = Blank { alloy: :gold, tenths }
  var coin = blank.place(above.depths(), below.depths(), seed)
  expect coin.opening == blank.thickness()

  coin.close(5 * millimeter)
  between_fields = F64(blank.centigrams(coin.blank_metal)) / 1.93 - above.volume() - below.volume()
  expect (F64(coin.opening) / 1e6 - max(between_fields / area_within(18.8), 0.4)).abs() < 0.01
}

// Offers metal each way between every cell and its neighbor, in reading order or its reverse.
fn plain_sweep(
  edit cells: List<Cell>,
  opening: Thickness,
  right: Int,
  down: Int,
  is_backward: Bool,
) {
  for k in 0..cell_count {
    a = if is_backward { cell_count - 1 - k } else { k }
    b = a + down * 192 + right
    if from_center(a) > 18.8 or from_center(b) > 18.8 { continue }
    is_diagonal = right != 0 and down != 0
    onward = outflow(cells[a], cells[b], opening, is_diagonal)
    back = outflow(cells[b], cells[a], opening, is_diagonal)
    cells[a] = Cell {
      ..cells[a],
      metal: cells[a].metal - onward + back,
      work: cells[a].work + onward,
    }

    cells[b] = Cell {
      ..cells[b],
      metal: cells[b].metal + onward - back,
      work: cells[b].work + back,
    }
  }
}

test "a sweep makes every move that a plain one does, right up to the collar" {
  (axis, right, down) = each((Axis.across, 1, 0), (:falling, 1, 1), (:down, 0, 1), (:rising, -1, 1))
  is_backward = each(false, true)
  var dice = random.new(1), cells = List.filled(cell_count, Cell {})
  for spot, edit cell in cells {
    if from_center(spot) > 18.8 { continue }
    cell = Cell {
      metal: millimeter + dice.below(400_000),
      obverse: dice.below(200_000),
      reverse: dice.below(200_000),
      grain: 1 + dice.below(10_000),
    }
  }

  var coin = Coin(cells)
  coin.close(millimeter)
  coin.sweep(axis, is_backward)
  expect coin.cells.count(cell => cell.work > 0) > 10_000
  plain_sweep(edit cells, coin.opening, right, down, is_backward)
  expect coin.cells == cells
}
