// The figures that the page shows about the coin.
import ./cell { Cell }
import ./coin { Coin }
import ./hammer
import ./workshop { Trial }

// This is deeper than the lip or the beads, in nanometers.
const deep_cut = 180_000

// Weights are in hundredths of a gram.
pub data Weights { coin: Int = 0, rim: Int = 0, blank: Int = 0 }

// `filled` is a percentage for each face, and `hardness` is a percentage of the annealed metal's.
// `field` is the distance between the dies, in nanometers. `is_packed` is whether the metal needs
// all the space between them.
pub data Readout {
  filled: [Int; 2] = [0, 0],
  weights: Weights = Weights {},
  hardness: Int = 100,
  field: Int = 0,
  resistance: Size = 0,
  is_packed: Bool = false,
  is_starved: Bool = false,
  blows: Int = 0,
  anneals: Int = 0,
}

pub fn Readout.of(trial: Trial) -> Readout {
  Readout {
    filled: [
      trial.coin.tally(:obverse).percent_filled(),
      trial.coin.tally(:reverse).percent_filled(),
    ],
    weights: weigh(trial),
    hardness: hardness_of(trial.coin),
    field: trial.coin.opening,
    resistance: hammer.resistance(trial.coin),
    is_packed: trial.coin.is_packed(),
    is_starved: is_starved(trial.coin),
    blows: trial.blows,
    anneals: trial.anneals,
  }
}

// The rim takes up the rounding, so that the figures add up as exactly as the metal does.
fn weigh(trial: Trial) -> Weights {
  claim result.coin + result.rim == result.blank

  shares = trial.coin.shares()
  coin = centigrams(trial, shares.coin)
  Weights {
    coin,
    rim: centigrams(trial, shares.coin + shares.rim) - coin,
    blank: centigrams(trial, trial.coin.blank_metal),
  }
}

fn centigrams(trial: Trial, metal: Int) -> Int {
  (trial.blank.grams(metal) * 100.0).round().to_int_clamped()
}

// Whether most of what's unfilled has a deep cut behind it.
fn is_starved(coin: Coin) -> Bool {
  unfilled = coin.cells.count(cell => is_short(cell, coin))
  opposed =
    coin.cells.count(cell => min(cell.obverse, cell.reverse) > deep_cut and is_short(cell, coin))
  opposed * 2 > unfilled
}

fn is_short(cell: Cell, coin: Coin) -> Bool {
  cell.is_unfilled(:obverse, coin.opening) or cell.is_unfilled(:reverse, coin.opening)
}

fn hardness_of(coin: Coin) -> Int {
  worked = coin.cells.sum(cell => if cell.metal > 0 { cell.hardness() } else { 0 })
  annealed = coin.cells.sum(cell => if cell.metal > 0 { cell.grain } else { 0 })
  worked * 100 / annealed
}
