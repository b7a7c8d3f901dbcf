// A blank that's tried away from the bench, where no job has to be played tick by tick.
import ./advice { advise }
import ./blank { Blank }
import ./ending { Ending, driven, one_more_job }
import ./hammer { blow_ticks }
import ./order { Job }
import ./plate { Plate }
import ./readout { Readout, is_readout_of }
import ./workshop { Piece, lay, unstruck }

// `seed` gives the blank its outline and its grain, and `jobs` are all that was done to it.
pub data Outcome { seed: u16, jobs: List<Job>, readout: Readout }

// Where its jobs leave its blank, on this steel.
pub spec fn Outcome.ending(self, blank: Blank, obverse: Plate, reverse: Plate) -> Ending {
  Ending { coin: unstruck(blank, obverse, reverse, @seed), blows: 0, heats: 0 }.then(@jobs)
}

pub fn Outcome.is_full(self) -> Bool { @readout.filled == [100, 100] }

// Does what the advice says, always with Heavy, until the coin is full or can go no further.
export fn try_blank(blank: Blank, steel: List<Plate>, seed: u16) -> Outcome {
  require steel.size == 2
  claim result.seed == seed
  claim every job in result.jobs { job is :strike(:heavy) | :heat }
  claim advise(result.readout, :heavy) is :full | :thin | :packed

  // The figures are those of the coin that these jobs make of this blank.
  claim any tried: Piece {
    tried.blank == blank
      and tried.so_far() == result.ending(blank, steel[0], steel[1])
      and is_readout_of(result.readout, tried)
  }

  var piece = lay(blank, steel, seed), jobs = List<Job>()
  spec start = piece.so_far()
  loop {
    invariant piece.blank == blank and piece.so_far() == start.then(jobs)

    readout = Readout.of(piece)
    advice = advise(readout, :heavy)
    if advice.is_final() { return Outcome { seed, jobs, readout } }
    job: Job = if advice == :hard { :heat } else { :strike(:heavy) }
    do_at_once(edit piece, job)
    proof one_more_job(start, jobs, job)
    jobs.push(job)
  }
}

fn do_at_once(edit piece: Piece, job: Job) {
  claim piece.so_far() == (old piece).so_far().after(job) and piece.blank == old piece.blank

  match job {
    :strike(swing) => {
      for tick in 0..blow_ticks {
        // What's left of the blow always leads to the same coin.
        invariant driven(piece.coin, swing, tick) == driven(old piece.coin, swing, 0)

        swing.drive(edit piece.coin, tick)
      }

      piece.blows += 1
    }
    :heat => {
      piece.coin.anneal(100)
      piece.heats += 1
    }
    :trim => piece.coin.trim()
  }
}
