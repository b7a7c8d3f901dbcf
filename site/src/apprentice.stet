// The apprentice, who works through the lessons until a visitor takes over. He can only give the
// orders that a visitor could.
import math { pi, tau }
import shading { Vec2, direction }
import ./advice { Advice }
import ./engraver { Tip }
import ./lessons { Lesson, lessons }
import ./order { Order }
import ./readout { Readout }
import ./settings { Settings }

const ring_stars = 12

// These are in ticks.
const between_blows = 18
const between_stars = 16
const to_read = 100
const to_admire = 400

type Stage = preparing | punching(star: Int) | working | admiring

// He does nothing for `pause` ticks.
pub type Apprentice { number: Int = 0, stage: Stage = :preparing, pause: Int = 0 }

pub fn Apprentice.new() -> Apprentice { Apprentice {} }

// One who is already at work on the first lesson's coin.
pub fn Apprentice.at_work() -> Apprentice { Apprentice { stage: :working, pause: to_read } }

pub fn Apprentice.lesson(self) -> Lesson { lessons[@number] }

pub fn Apprentice.words(self) -> Text {
  if @stage == :admiring { @lesson().outcome } else { @lesson().plan }
}

// Call this on each tick in which the hammer and the fire are idle.
pub fn Apprentice.act(
  edit self,
  settings: Settings,
  readout: Readout,
  advice: Advice,
) -> List<Order> {
  claim not result.has(:trim)

  @pause -= 1
  if @pause > 0 { return [] }
  match @stage {
    :preparing => @prepare(settings)
    :punching(star) => @punch(star)
    :working => @work(readout, advice)
    :admiring => {
      @number = (@number + 1) % lessons.size
      @prepare(settings)
    }
  }
}

fn Apprentice.prepare(edit self, before: Settings) -> List<Order> {
  lesson = @lesson()
  @stage = if lesson.has_stars { :punching(0) } else { :working }
  @pause = to_read
  settings = Settings {
    ..lesson.settings,
    lens: before.lens,
    is_engraving: lesson.has_stars,
    tool: :stars,
  }

  [:clear_cuts, :set(settings), :new_blank]
}

// The last star goes in the middle.
fn Apprentice.punch(edit self, star: Int) -> List<Order> {
  is_last = star == ring_stars
  at = if is_last { Vec2.zero() } else { direction(F32(star) * tau / ring_stars - pi / 2) * 48 }
  @stage = if is_last { :working } else { :punching(star + 1) }
  @pause = if is_last { to_read } else { between_stars }
  [:press(Tip { face: :reverse, at }), :let_go(0)]
}

fn Apprentice.work(edit self, readout: Readout, advice: Advice) -> List<Order> {
  if advice.is_final() or readout.blows >= @lesson().most_blows {
    (@stage, @pause) = (:admiring, to_admire)
    return [:roll_over]
  }

  @pause = between_blows
  [if advice == :hard { :heat } else { :strike }]
}
