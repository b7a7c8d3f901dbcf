// A blank that's tried away from the bench, where no job has to be played tick by tick.
import ./advice { advise }
import ./blank { Blank }
import ./hammer { blow_ticks }
import ./order { Request }
import ./plate { Plate }
import ./readout { Readout }
import ./workshop { Trial, lay }

// `seed` gives the blank its outline and its grain, and `jobs` are all that was done to it.
pub data Outcome { seed: u16, jobs: List<Request>, readout: Readout }

pub fn Outcome.is_full(self) -> Bool { @readout.filled == [100, 100] }

// Does what the advice says, always with Heavy, until the coin is full or can go no further.
export fn try_blank(blank: Blank, steel: List<Plate>, seed: u16) -> Outcome {
  var trial = lay(blank, steel, seed), jobs = List<Request>()
  loop {
    readout = Readout.of(trial)
    advice = advise(readout, :heavy)
    if advice.is_final() { return Outcome { seed, jobs, readout } }
    job: Request = if advice == :hard { :anneal } else { :strike(:heavy) }
    do_at_once(edit trial, job)
    jobs.push(job)
  }
}

fn do_at_once(edit trial: Trial, job: Request) {
  match job {
    :strike(swing) => {
      for tick in 0..blow_ticks { swing.drive(edit trial.coin, tick) }
      trial.blows += 1
    }
    :anneal => {
      trial.coin.anneal(100)
      trial.anneals += 1
    }
  }
}
