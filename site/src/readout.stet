// The figures that the page shows about the coin.
import ./blank { is_rounded_weight, is_weight }
import ./cell { Cell }
import ./coin { Coin, is_percent_filled, is_percentage, metal_in_rim, metal_under_design }
import ./hammer
import ./workshop { Piece, is_annealed }

// This is deeper than the lip or the beads, in nanometers.
const deep_cut = 180_000

// Weights are in hundredths of a gram. `rim` is what's on the coin, and `trimmed` has been cut off.
pub data Weights { coin: Int = 0, rim: Int = 0, trimmed: Int = 0, blank: Int = 0 }

// `filled` is a percentage for each face, and `hardness` is a percentage of the annealed metal's.
// `field` is the distance between the dies, in nanometers. `is_packed` is whether the metal needs
// all the space between them.
pub data Readout {
  filled: [Int; 2] = [0, 0],
  weights: Weights = Weights {},
  hardness: Int = 100,
  field: Int = 0,
  resistance: Size = 0,
  is_packed: Bool = false,
  is_starved: Bool = false,
  blows: Int = 0,
  heats: Int = 0,
}

pub fn Readout.of(piece: Piece) -> Readout {
  claim is_readout_of(result, piece)

  Readout {
    filled: [
      piece.coin.tally(:obverse).percent_filled(),
      piece.coin.tally(:reverse).percent_filled(),
    ],
    weights: weigh(piece),
    hardness: hardness_of(piece.coin),
    field: piece.coin.opening,
    resistance: hammer.resistance(piece.coin),
    is_packed: piece.coin.is_packed(),
    is_starved: is_starved(piece.coin),
    blows: piece.blows,
    heats: piece.heats,
  }
}

// Whether every figure is this coin's own.
pub spec fn is_readout_of(readout: Readout, piece: Piece) -> Bool {
  coin = piece.coin
  is_percent_filled(readout.filled[0], coin, :obverse)
    and is_percent_filled(readout.filled[1], coin, :reverse)
    and (readout.filled == [100, 100]) == not has_blue(coin)
    and are_weights_of(readout.weights, piece)
    and is_hardness_of(readout.hardness, coin)
    and readout.field == coin.opening
    and readout.resistance == hammer.resistance(coin)
    and readout.is_packed == coin.is_packed()
    and readout.is_starved == is_mostly_opposed(coin)
    and readout.blows == piece.blows
    and readout.heats == piece.heats
}

pub spec fn has_blue(coin: Coin) -> Bool {
  any cell in coin.cells {
    cell.is_unfilled(:obverse, coin.opening) or cell.is_unfilled(:reverse, coin.opening)
  }
}

// The two rims take up the rounding, so that the figures add up as exactly as the metal does.
fn weigh(piece: Piece) -> Weights {
  claim are_weights_of(result, piece)

  shares = piece.coin.shares()
  coin = piece.blank.centigrams(shares.coin)
  with_rim = piece.blank.centigrams(shares.coin + shares.rim)
  blank = piece.blank.centigrams(piece.coin.blank_metal)
  Weights { coin, rim: with_rim - coin, trimmed: blank - with_rim, blank }
}

// Each is the weight of its own metal, and they add up. A coin with no rim is never shown one.
spec fn are_weights_of(weights: Weights, piece: Piece) -> Bool {
  (cells, alloy) = (piece.coin.cells, piece.blank.alloy)
  is_rounded_weight(weights.coin, metal_under_design(cells), alloy)
    and is_weight(weights.rim, metal_in_rim(cells), alloy, 2)
    and is_weight(weights.trimmed, piece.coin.trimmed_metal, alloy, 2)
    and is_weight(weights.blank, piece.coin.blank_metal, alloy, 1)
    and weights.coin + weights.rim + weights.trimmed == weights.blank
    and weights.rim >= 0
    and weights.trimmed >= 0
    and (if metal_in_rim(cells) == 0 { weights.rim == 0 })
    and if piece.coin.trimmed_metal == 0 { weights.trimmed == 0 }
}

// Whether most of what's unfilled has a deep cut behind it.
fn is_starved(coin: Coin) -> Bool {
  claim result == is_mostly_opposed(coin)

  unfilled = coin.cells.count(cell => is_short(cell, coin))
  opposed =
    coin.cells.count(cell => min(cell.obverse, cell.reverse) > deep_cut and is_short(cell, coin))
  opposed * 2 > unfilled
}

spec fn is_mostly_opposed(coin: Coin) -> Bool {
  opposed = coin.cells.count(
    cell => is_short(cell, coin) and cell.obverse > deep_cut and cell.reverse > deep_cut
  )
  opposed > coin.cells.count(cell => is_short(cell, coin)) - opposed
}

fn is_short(cell: Cell, coin: Coin) -> Bool {
  cell.is_unfilled(:obverse, coin.opening) or cell.is_unfilled(:reverse, coin.opening)
}

// The hardness of all the cells that have metal, as a percentage of what heat would bring them to.
spec fn is_hardness_of(percent: Int, coin: Coin) -> Bool {
  is_percentage(
    percent,
    coin.cells.sum(cell => if cell.metal > 0 { cell.hardness() } else { 0 }),
    coin.cells.sum(cell => if cell.metal > 0 { cell.grain } else { 0 }),
  )
    and percent >= 100
    and if is_annealed(coin) { percent == 100 }
}

fn hardness_of(coin: Coin) -> Int {
  claim is_hardness_of(result, coin)

  worked = coin.cells.sum(cell => if cell.metal > 0 { cell.hardness() } else { 0 })
  annealed = coin.cells.sum(cell => if cell.metal > 0 { cell.grain } else { 0 })
  worked * 100 / annealed
}
