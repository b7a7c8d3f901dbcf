// A blow of the hammer, in slow motion.
import ./cell { Thickness, millimeter }
import ./coin { Coin, min_opening }
import ./flow { has_flowed }
import ./grid { Axis }

// `force` is in the units of `resistance`.
pub table Swing | label: Str | force: Int {
  light         | "Light"    | 3600
  firm          | "Firm"     | 5200
  heavy         | "Heavy"    | 6800
}

// The dies close during the first ticks of a blow, and the metal goes on flowing for the rest.
pub const blow_ticks = 60
const closing_ticks = 36
const rounds_per_tick = 2

// How far the dies would close in one tick if nothing resisted them.
const free_travel = 8000

// When the opening is this small, friction against the dies doubles the metal's resistance.
const friction_opening = millimeter

const blank_cells = 3 * grid.blank_radius * grid.blank_radius

// The hammer has to move all the metal that touches both dies. So a coin resists more as it fills,
// as it hardens, and as it gets thinner.
pub fn resistance(coin: Coin) -> Size {
  claim never panics

  opening = max(coin.opening, 1)
  touching = coin.cells.sum(cell => if cell.is_tight(coin.opening) { cell.hardness() } else { 0 })
  touching / blank_cells * (opening + friction_opening) / opening
}

fn travel(force: Int, resistance: Size) -> Thickness {
  proved require force <= Swing.heavy.force
  claim never panics
  claim if resistance >= force { result == 0 }

  if resistance >= force { 0 } else { free_travel * (force - resistance) / force }
}

// How far a whole blow would close the dies, if the resistance didn't grow as they did.
pub spec fn Swing.reach_against(self, resistance: Size) -> Int {
  closing_ticks * travel(@force, resistance)
}

// Whether a swing closes the dies so slowly that a heat or a harder swing would be quicker.
pub fn Swing.is_flagging_against(self, resistance: Size) -> Bool {
  travel(@force, resistance) < free_travel / 8
}

// Whether a swing is too weak to close the dies by enough to matter.
pub fn Swing.is_spent_against(self, resistance: Size) -> Bool {
  travel(@force, resistance) < free_travel / 64
}

// Plays one of a blow's ticks, which count from 0.
pub fn Swing.drive(self, edit coin: Coin, tick: Size) {
  claim coin.blank_metal == old coin.blank_metal and coin.trimmed_metal == old coin.trimmed_metal
  claim coin.opening <= old coin.opening
  claim has_flowed(old coin.cells, coin.cells, coin.opening)

  // Unless the dies have stopped, a swing that isn't spent closes them from its first tick.
  claim if tick == 0 and not @is_spent_against(resistance(old coin)) {
    coin.opening < old coin.opening or (old coin).is_packed() or old coin.opening <= min_opening
  }

  if tick < closing_ticks { coin.close(travel(@force, resistance(coin))) }
  for round in 0..rounds_per_tick {
    for axis in Axis.all { coin.sweep(axis, (tick + round) % 2 == 0) }
  }
}
