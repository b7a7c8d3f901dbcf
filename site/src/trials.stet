// A blank that's tried away from the bench, where no job has to be played tick by tick.
import ./advice { advise }
import ./blank { Blank }
import ./ending { Ending, driven, one_more_job }
import ./hammer { blow_ticks }
import ./order { Request }
import ./plate { Plate }
import ./readout { Readout, is_readout_of }
import ./workshop { Trial, lay, unstruck }

// `seed` gives the blank its outline and its grain, and `jobs` are all that was done to it.
pub data Outcome { seed: u16, jobs: List<Request>, readout: Readout }

// Where its jobs leave its blank, on this steel.
pub spec fn Outcome.ending(self, blank: Blank, obverse: Plate, reverse: Plate) -> Ending {
  Ending { coin: unstruck(blank, obverse, reverse, @seed), blows: 0, heats: 0 }.then(@jobs)
}

pub fn Outcome.is_full(self) -> Bool { @readout.filled == [100, 100] }

// Does what the advice says, always with Heavy, until the coin is full or can go no further.
export fn try_blank(blank: Blank, steel: List<Plate>, seed: u16) -> Outcome {
  require steel.size == 2
  claim result.seed == seed
  claim every job in result.jobs { job is :strike(:heavy) | :anneal }
  claim advise(result.readout, :heavy) is :full | :thin | :packed

  // The figures are those of the coin that these jobs make of this blank.
  claim any coin: Trial {
    coin.blank == blank
      and coin.so_far() == result.ending(blank, steel[0], steel[1])
      and is_readout_of(result.readout, coin)
  }

  var trial = lay(blank, steel, seed), jobs = List<Request>()
  spec start = trial.so_far()
  loop {
    invariant trial.blank == blank and trial.so_far() == start.then(jobs)

    readout = Readout.of(trial)
    advice = advise(readout, :heavy)
    if advice.is_final() { return Outcome { seed, jobs, readout } }
    job: Request = if advice == :hard { :anneal } else { :strike(:heavy) }
    do_at_once(edit trial, job)
    proof one_more_job(start, jobs, job)
    jobs.push(job)
  }
}

fn do_at_once(edit trial: Trial, job: Request) {
  claim trial.so_far() == (old trial).so_far().after(job) and trial.blank == old trial.blank

  match job {
    :strike(swing) => {
      for tick in 0..blow_ticks {
        // What's left of the blow always leads to the same coin.
        invariant driven(trial.coin, swing, tick) == driven(old trial.coin, swing, 0)

        swing.drive(edit trial.coin, tick)
      }

      trial.blows += 1
    }
    :anneal => {
      trial.coin.anneal(100)
      trial.anneals += 1
    }
    :trim => trial.coin.trim()
  }
}
