// Something that a visitor asks of the world.
import ./engraver { Tip }
import ./hammer { Swing }
import ./settings { Settings }

pub type Order =
  | set(Settings)
  | strike
  | heat
  | trim
  | new_blank
  | slice(row: F32)
  | move_slice(rows: F32)
  | turn(radians: F32)
  | press(Tip)
  | point(Tip)
  | let_go(pointer: Int)
  | undo
  | clear_cuts

// Work on the coin, which takes its turn. A blow keeps the swing that was chosen when it was asked
// for.
pub type Job = strike(Swing) | heat | trim

pub fn Order.is_job(self) -> Bool { self is :strike | :heat | :trim }

// Whether it changes the dies or the coin, and isn't only a way of looking at them.
pub fn Order.is_work(self, before: Settings) -> Bool {
  match self {
    :set(settings) => settings != Settings { ..before, lens: settings.lens }
    :strike | :heat | :trim | :new_blank | :press(_) | :undo | :clear_cuts => true
    :slice(_) | :move_slice(_) | :turn(_) | :point(_) | :let_go(_) => false
  }
}
