// The apprentice, who works through the lessons until a visitor takes over. He works at the bench
// itself, and not through the visitor's Engraver, so nothing that he does is a step of Undo.
import math { pi, tau }
import shading { Vec2, direction }
import ./bench { Bench }
import ./carving { Dab }
import ./lessons { Lesson, lessons }
import ./order { Job }
import ./settings { Settings }
import ./turntable { Turntable }

const ring_stars = 12

// These are in ticks.
const between_blows = 18
const between_stars = 16
const to_read = 100
const to_admire = 400

type Stage = preparing | punching(star: Int) | working | admiring

// He does nothing for `pause` ticks.
pub type Apprentice { number: Int = 0, stage: Stage = :preparing, pause: Int = 0 }

pub fn Apprentice.new() -> Apprentice { Apprentice {} }

// One who is already at work on the first lesson's coin.
pub fn Apprentice.at_work() -> Apprentice { Apprentice { stage: :working, pause: to_read } }

pub fn Apprentice.lesson(self) -> Lesson { lessons[@number] }

pub fn Apprentice.words(self) -> Text {
  if @stage == :admiring { @lesson().outcome } else { @lesson().plan }
}

// Call this on each tick in which the hammer and the fire are idle. It returns the job that he
// wants begun, if there is one.
pub fn Apprentice.act(edit self, edit bench: Bench, edit turntable: Turntable) -> Job? {
  claim result != :trim
  claim bench.is_only_set_up_since(old bench)

  @pause -= 1
  if @pause > 0 { return none }
  match @stage {
    :preparing => @prepare(edit bench)
    :punching(star) => @punch(edit bench, star)
    :working => return @work(edit bench, edit turntable)
    :admiring => {
      @number = (@number + 1) % lessons.size
      @prepare(edit bench)
    }
  }

  none
}

fn Apprentice.prepare(edit self, edit bench: Bench) {
  claim bench.is_only_set_up_since(old bench)

  lesson = @lesson()
  @stage = if lesson.has_stars { :punching(0) } else { :working }
  @pause = to_read
  settings = Settings {
    ..lesson.settings,
    lens: bench.settings.lens,
    is_engraving: lesson.has_stars,
    tool: :stars,
  }

  bench.clear_cuts()
  bench.adjust(settings)
  bench.new_blank()
}

// The last star goes in the middle.
fn Apprentice.punch(edit self, edit bench: Bench, star: Int) {
  is_last = star == ring_stars
  at = if is_last { Vec2.zero() } else { direction(F32(star) * tau / ring_stars - pi / 2) * 48 }
  @stage = if is_last { :working } else { :punching(star + 1) }
  @pause = if is_last { to_read } else { between_stars }
  bench.carve(:reverse, [Dab { tool: :stars, at }])
}

fn Apprentice.work(edit self, edit bench: Bench, edit turntable: Turntable) -> Job? {
  if bench.advice.is_final() or bench.readout.blows >= @lesson().most_blows {
    (@stage, @pause) = (:admiring, to_admire)
    turntable.roll_over()
    return none
  }

  @pause = between_blows
  bench.stop_engraving()
  if bench.advice == :hard { :heat } else { :strike(bench.settings.swing) }
}
