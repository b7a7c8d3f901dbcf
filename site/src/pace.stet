// Turns the time between the browser's frames into ticks of the world.
import ./workshop { ticks_per_second }

const tick_ms = 1000.0 / ticks_per_second

// `unspent` is the time that hasn't yet made a tick. It starts at half of one, so that frames which
// come a little early or late still get one each.
pub type Pace { last_frame: F64, unspent: F64 = tick_ms / 2.0 }

pub fn Pace.new(first_frame: F64) -> Pace { Pace { last_frame: first_frame } }

// A slow machine plays in slow motion, since catching up would only make it slower.
pub fn Pace.ticks_for_frame(edit self, now: F64) -> Int {
  @unspent = min(@unspent + now - @last_frame, 2.5 * tick_ms)
  @last_frame = now
  var ticks = 0
  while @unspent >= tick_ms {
    @unspent -= tick_ms
    ticks += 1
  }

  ticks
}
