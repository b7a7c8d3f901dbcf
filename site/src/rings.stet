// Rings round the last few unfilled details, whose marks are too small to find.
import ./cell { Face }
import ./coin { Coin }
import ./grid { Spot, side }
import ./stress { Lens }

// In cells, a ring holds what's within `reach` of its center, and is drawn a little wider.
pub const reach = 6
pub const radius = 8

pub fn are_shown(lens: Lens, percent_filled: Int) -> Bool { lens == :gaps and percent_filled == 99 }

// Whether a ring that's centered on one cell holds another.
pub fn holds(center: Spot, spot: Spot) -> Bool {
  (x, y) = (spot % side - center % side, spot / side - center / side)
  x * x + y * y <= reach * reach
}

// Every unfilled detail lies inside a ring, and every ring has one at its center.
pub spec fn is_ringed(coin: Coin, face: Face, centers: [Spot]) -> Bool {
  (every center in centers { coin.cells[center].is_unfilled(face, coin.opening) })
    and every spot in 0..grid.cell_count {
      if coin.cells[spot].is_unfilled(face, coin.opening) {
        any center in centers { holds(center, spot) }
      }
    }
}

// The center of each ring.
pub fn centers(coin: Coin, face: Face) -> List<Spot> {
  claim is_ringed(coin, face, result)

  var found = List<Spot>()
  for spot, cell in coin.cells {
    if cell.is_unfilled(face, coin.opening) and not found.any(center => holds(center, spot)) {
      found.push(spot)
    }
  }

  found
}
