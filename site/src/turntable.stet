// How the coin turns. It rocks under the lamp, rolls right over now and then, and can be spun by
// hand. It always comes back to the face that it started on.
import math { pi, tau }
import shading { cos, modulo, round, sin }
import ./cell { Face }

// The coin rolls over once it has been left alone for this many seconds.
const patience: F32 = 14

// `angle` leaves out the rocking. The coin always heads for an angle of 0.0, so whole turns are
// added or taken off to send it the long way round.
pub type Turntable {
  angle: F32 = 0,
  speed: F32 = 0,
  is_held: Bool = false,
  left_alone: F32 = 0,
  phase: F32 = 0,
}

pub fn Turntable.new() -> Turntable { Turntable {} }

pub fn Turntable.drag(edit self, radians: F32) {
  @is_held = true
  @angle += radians
  @speed = (radians * 40).clamp(-14, 14)
}

pub fn Turntable.release(edit self) {
  if @is_held { @angle -= round((@angle + @speed * 0.6) / tau) * tau }
  @is_held = false
}

pub fn Turntable.roll_over(edit self) {
  @angle -= tau
  @left_alone = 0
}

pub fn Turntable.step(edit self, seconds: F32, is_coin_in_use: Bool) {
  @phase = modulo(@phase + seconds * 0.25, tau)
  @left_alone = if @is_held or is_coin_in_use { 0 } else { @left_alone + seconds }
  if @left_alone > patience { @roll_over() }
  if @is_held {
    @speed *= 0.85
    return
  }

  wanted = (@angle * -1.6).clamp(-2.2, 2.2)
  @speed += (wanted - @speed) * seconds * 3.5
  @angle += @speed * seconds
}

// The face that shows in the place where `home` rests, and how far it's turned from the viewer.
pub fn Turntable.showing(self, home: Face) -> (Face, F32) {
  angle = @angle - sin(@phase * 2) * 0.19
  half_turns = round(angle / pi)
  is_home = cos(angle) >= 0
  (if (home == :obverse) == is_home { :obverse } else { :reverse }, angle - half_turns * pi)
}

pub fn Turntable.roll(self) -> F32 { sin(@phase) * 0.07 }
