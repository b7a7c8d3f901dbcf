const opening = 2 * millimeter

test "metal moves once the pressure passes its hardness, and not before" {
  empty = Cell {}
  squeezed = Cell { metal: opening + 200, grain: 1000 }
  expect squeezed.pressure(opening) == 1000
  expect outflow(squeezed, empty, opening, false) == 0
  expect outflow(Cell { ..squeezed, grain: 400 }, empty, opening, false) == 100
}

test "metal that has been worked holds a pressure that soft metal gives way to" {
  var cell = Cell { metal: 4 * millimeter + 150, grain: 400 }
  expect outflow(Cell { ..cell, metal: opening + 150 }, Cell {}, opening, false) > 0
  cell.give(2 * millimeter)
  expect cell.hardness() == 888
  expect outflow(cell, Cell {}, opening, false) == 0
}

test "metal that has risen into a hollow doesn't run back into a tight cell" {
  hollow = Cell { metal: opening + 300_000, obverse: 500_000 }
  expect outflow(hollow, Cell { metal: opening }, opening, false) == 0
}

test "a detail with no gap only gives up what it has no room for" {
  full = Cell { metal: opening + 300_010, obverse: 300_000 }
  expect outflow(full, Cell {}, opening, false) == 10
}

test "a deep cut on the obverse starves a shallow one behind it" {
  alone = Cell { metal: opening + 200_000, reverse: 200_000 }
  expect not alone.is_unfilled(:reverse, opening)

  opposed = Cell { ..alone, obverse: 600_000 }
  expect (opposed.gap(:obverse, opening), opposed.gap(:reverse, opening)) == (450_000, 150_000)
  expect opposed.is_unfilled(:reverse, opening)
}

test "a flat field isn't marked, however far the metal is from it" {
  expect not Cell { obverse: 500_000 }.is_unfilled(:reverse, opening)
  expect Cell { obverse: 500_000 }.is_unfilled(:obverse, opening)
}
