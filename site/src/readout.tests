import ./blank { Blank }
import ./grid { cell_count, spot_at }

// Gold that's 1 mm thick, on 5,000 cells under the design and 100 in the rim. That's 0.772 mg each.
fn slab() -> List<Cell> {
  var cells = List.filled(cell_count, Cell { grain: 1000 })
  for k in 0..5000 { cells[spot_at(46 + k % 100, 71 + k / 100)].metal = 1_000_000 }
  for k in 0..100 { cells[spot_at(180 + k % 10, 91 + k / 10)].metal = 1_000_000 }
  cells
}

// Gives the first cells of a row a cut of 0.2 mm, and fills some of those.
fn engrave(edit cells: List<Cell>, face: cell.Face, row: Int, cut: Int = 0, filled: Int = 0) {
  for k in 0..cut {
    edit here = cells[spot_at(46 + k, row)]
    if face == :obverse { here.obverse = 200_000 } else { here.reverse = 200_000 }
    if k < filled { here.metal += 200_000 }
  }
}

fn read_off(cells: List<Cell>, is_trimmed: Bool = false) -> Readout {
  var coin = Coin(cells)
  coin.close(coin.opening - 1_000_000)
  if is_trimmed { coin.trim() }
  Readout.of(Piece {
    number: 1,
    blank: Blank { alloy: :gold },
    coin,
    steel: [],
    blows: 5,
    heats: 2,
  })
}

test "the figures for a coin that's laid by hand are those that are worked out by hand" {
  var cells = slab()
  engrave(edit cells, :obverse, 90, cut: 60, filled: 40)
  engrave(edit cells, :reverse, 100, cut: 30, filled: 10)

  // A fifth of the cells are half as hard again.
  for k in 0..1020 { cells[spot_at(46 + k % 100, 71 + k / 100)].work = 500 * 4096 }
  figures = read_off(cells)
  expect figures.filled == [66, 33]
  expect figures.weights == Weights { coin: 387, rim: 7, blank: 394 }
  expect (figures.hardness, figures.field, figures.blows, figures.heats) == (110, 1_000_000, 5, 2)
  expect not figures.is_packed and not figures.is_starved
}

test "a rim that's trimmed off is still weighed, and its hardness no longer counts" {
  var cells = slab()
  for k in 0..100 { cells[spot_at(180 + k % 10, 91 + k / 10)].work = 5100 * 4096 }
  (whole, trimmed) = (read_off(cells), read_off(cells, is_trimmed: true))
  expect whole.weights == Weights { coin: 386, rim: 8, trimmed: 0, blank: 394 }
  expect trimmed.weights == Weights { coin: 386, rim: 0, trimmed: 8, blank: 394 }
  expect (whole.hardness, trimmed.hardness) == (110, 100)
}

test "one face starves the other only if more than half of what's left is deep on both" {
  (opposed, is_starved) = each((0, false), (20, false), (21, true))
  var cells = slab()
  engrave(edit cells, :obverse, 90, cut: 40)
  engrave(edit cells, :reverse, 90, cut: opposed)
  expect read_off(cells).is_starved == is_starved
}
