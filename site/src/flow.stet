// What any amount of squeezing may do to the cells, seen from its two ends. This is only for
// claims. It's proved of one move, and adds up to a sweep, a tick and a whole blow.
import ./cell { Cell, Thickness, max_work }
import ./grid { Spot, cell_count }

// `opening` is the one at the end, when the dies are closest.
pub spec fn has_flowed(before: [Cell], after: [Cell], opening: Thickness) -> Bool {
  opaque

  before.size == cell_count and after.size == cell_count and every spot in 0..cell_count {
    is_no_softer(before[spot], after[spot])
      and is_loss_earned(before[spot], after[spot], opening)
      and is_gain_earned(before, after, spot, opening)
  }
}

// The dies and the grain are as they were, and the metal is no softer.
pub spec fn is_no_softer(before: Cell, after: Cell) -> Bool {
  after == Cell { ..before, metal: after.metal, work: after.work } and after.work >= before.work
}

// Even with what it has lost, the cell's pressure is above the hardness that it began with.
pub spec fn is_yielding(before: Cell, after: Cell, opening: Thickness) -> Bool {
  after.pressure(opening) > before.hardness()
}

// Only a cell that's yielding loses metal or is worked, and all that it loses counts as work.
pub spec fn is_loss_earned(before: Cell, after: Cell, opening: Thickness) -> Bool {
  after.work >= min(before.work + before.metal - after.metal, max_work)
    and if after.metal < before.metal or after.work > before.work {
      is_yielding(before, after, opening)
    }
}

// A cell only gains metal beside one that's yielding.
pub spec fn is_gain_earned(before: [Cell], after: [Cell], spot: Spot, opening: Thickness) -> Bool {
  before.size == cell_count
    and after.size == cell_count
    and if after[spot].metal > before[spot].metal {
      any other in 0..cell_count {
        grid.is_pair(other, spot) and is_yielding(before[other], after[other], opening)
      }
    }
}

// One flow and then another, with the dies no further apart, make a flow.
pub proof fn flows_add_up(
  first: [Cell],
  second: [Cell],
  third: [Cell],
  wide: Thickness,
  narrow: Thickness,
) {
  about has_flowed(first, second, wide), has_flowed(second, third, narrow)

  require has_flowed(first, second, wide) and has_flowed(second, third, narrow) and narrow <= wide

  claim has_flowed(first, third, narrow)

  // A cell that has yielded goes on yielding: gaining metal or closing the dies only raises its
  // pressure, and a loss stops short of its hardness.
  prove every spot in 0..cell_count {
    if is_yielding(first[spot], second[spot], wide)
        or is_yielding(second[spot], third[spot], narrow) {
      is_yielding(first[spot], third[spot], narrow)
    }
  }
}

// The rule as a visitor would put it, for each cell of a flow.
pub proof fn only_pressure_moves_metal(
  before: [Cell],
  after: [Cell],
  opening: Thickness,
  spot: Spot,
) {
  require before.size == cell_count and after.size == cell_count
  require has_flowed(before, after, opening)

  // A cell loses nothing unless the dies squeeze what it began with past its hardness.
  claim if before[spot].pressure(opening) <= before[spot].hardness() {
    after[spot].metal >= before[spot].metal
  }

  // No hole is ever dug below the fields of the dies.
  claim after[spot].metal >= min(before[spot].metal, opening)

  claim after[spot].hardness() >= before[spot].hardness()
}
