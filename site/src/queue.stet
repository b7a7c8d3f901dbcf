// The jobs that have yet to begin, since the hammer or the fire is busy.
import ./order { Job }

pub const max_waiting = 8

// `replay` is what's left of a row's jobs after Strike this, which go first. `waiting` is what the
// visitor has asked for, with the oldest first.
pub type Queue { pub readonly replay: List<Job> = [], pub readonly waiting: List<Job> = [] }
  claim @waiting.size <= 8

pub fn Queue.new(take replay: List<Job> = []) -> Queue { Queue { replay } }

// All of them, in the order that they'll begin.
pub spec fn Queue.jobs(self) -> List<Job> { @replay + @waiting }

pub fn Queue.is_full(self) -> Bool { @waiting.size == max_waiting }

pub fn Queue.add(edit self, job: Job) {
  require not @is_full()

  @waiting.push(job)
}

pub fn Queue.take_next(edit self) -> Job? {
  edit jobs = if @replay.is_empty() { @waiting } else { @replay }
  if jobs.is_empty() { none } else { jobs.remove(0) }
}

pub fn Queue.cancel(edit self) { (@replay, @waiting) = ([], []) }
