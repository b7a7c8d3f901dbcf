// Where some jobs leave a coin. This is only for claims. It's proved both of a trial, which does
// each job at once, and of the bench, which plays it tick by tick, so they end on the same coin.
import ./coin { Coin }
import ./flow { is_no_softer }
import ./grid { cell_count }
import ./hammer { Swing, blow_ticks }
import ./order { Job }

pub spec data Ending { coin: Coin, blows: Int, heats: Int }

pub spec fn Ending.then(self, jobs: [Job]) -> Ending {
  first = jobs.first() else return self
  @after(first).then(jobs[1..])
}

pub spec fn Ending.after(self, job: Job) -> Ending {
  match job {
    :strike(swing) => Ending { coin: driven(@coin, swing, 0), blows: @blows + 1, heats: @heats }
    :heat => Ending { coin: annealed(@coin), blows: @blows, heats: @heats + 1 }
    :trim => Ending { ..self, coin: trimmed(@coin) }
  }
}

// The coin after the rest of a blow, from this tick on.
pub spec fn driven(coin: Coin, swing: Swing, tick: Size) -> Coin {
  if tick >= blow_ticks { coin } else { driven(ticked(coin, swing, tick), swing, tick + 1) }
}

// A claim can't call a method that edits a coin. So `ticked`, `annealed` and `trimmed` each call
// one on a copy, and return that. Only claims use them, and they can rely on a result since none
// panics.
pub fn ticked(take coin: Coin, swing: Swing, tick: Size) -> Coin {
  require tick < blow_ticks
  claim never panics

  swing.drive(edit coin, tick)
  coin
}

pub fn annealed(take coin: Coin) -> Coin {
  claim never panics

  coin.anneal(100)
  coin
}

pub fn trimmed(take coin: Coin) -> Coin {
  claim never panics

  coin.trim()
  coin
}

pub proof fn one_more_job(start: Ending, jobs: [Job], job: Job) {
  claim start.then(jobs + [job]) == start.then(jobs).after(job)

  if jobs.first() is some(first) { one_more_job(start.after(first), jobs[1..], job) }
}

// A coin that has been warmed comes out of the fire as it would have anyway.
pub proof fn heat_leaves_no_trace(cold: Coin, warm: Coin) {
  require (warm.opening, warm.blank_metal, warm.trimmed_metal, warm.packed_opening)
    == (cold.opening, cold.blank_metal, cold.trimmed_metal, cold.packed_opening)
  require every spot in 0..cell_count {
    warm.cells[spot].metal == cold.cells[spot].metal
      and is_no_softer(warm.cells[spot], cold.cells[spot])
  }

  claim annealed(warm) == annealed(cold)
}
