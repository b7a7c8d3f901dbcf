// The workshop as a visitor meets it: what they've asked for, and what they're shown.
import shading { saturate }
import ./advice { Advice, advise }
import ./cell { Face }
import ./engraver { Engraver, Tip }
import ./readout { Readout }
import ./settings { Settings }
import ./turntable { Turntable }
import ./workshop { Workshop, ticks_per_second }

const ticks_per_hour = 3600 * ticks_per_second

pub type Order =
  | strike
  | anneal
  | new_blank
  | slice(row: F32)
  | turn(radians: F32)
  | press(Tip)
  | point(Tip)
  | let_go
  | undo
  | clear_cuts

// `slice` is how far down the coin its section is taken. `dies_forward` goes from 0.0 to 1.0 as the
// dies change places with the coin. `waiting` is an order that came while the hammer or the fire
// was busy.
pub type World {
  pub readonly shop: Workshop,
  pub readonly settings: Settings,
  pub readonly readout: Readout,
  pub readonly turntable: Turntable = Turntable(),
  pub readonly engraver: Engraver = Engraver(),
  pub readonly dies_forward: F32 = 0,
  pub readonly slice: F32 = 0.42,
  advice: Advice = :fresh,
  waiting: Order? = none,
  ticks: Int = 0,
}

pub fn World.new(settings: Settings = Settings {}) -> World {
  shop = Workshop(settings.designs[0], settings.designs[1], settings.blank)
  World { readout: Readout.of(shop.trial), shop, settings }
}

// This starts again each hour, since a shader can't count far.
pub fn World.seconds(self) -> F32 { F32(@ticks % ticks_per_hour) / ticks_per_second }

// The line that's shown above the bench.
pub fn World.words(self) -> Text {
  if @settings.is_engraving { return @settings.tool.hint }
  if @shop.job == :anneal {
    return "At red heat the strained grains form afresh, and the metal is soft again."
  }

  if @shop.are_dies_changed and @shop.trial.blows > 0 {
    return "The dies have changed, so the next blow will fall on a new blank."
  }

  @advice.words
}

pub fn World.adjust(edit self, settings: Settings) {
  for face in Face.all { @shop.recut(face, settings.designs[Int(face)]) }
  if settings.blank != @settings.blank { @lay_blank(settings) }
  @settings = settings
}

pub fn World.obey(edit self, order: Order) {
  match order {
    :strike | :anneal => (@waiting, @settings.is_engraving) = (order, false)
    :new_blank => @lay_blank(copy @settings)
    :slice(row) => @slice = row.clamp(0.08, 0.92)
    :turn(radians) => @turntable.drag(radians)
    :press(tip) => @engraver.press(edit @shop, @settings.tool, tip)
    :point(tip) => @engraver.move_to(edit @shop, tip)
    :let_go => {
      @turntable.release()
      @engraver.lift()
    }
    :undo => @engraver.undo(edit @shop)
    :clear_cuts => @engraver.clear(edit @shop)
  }
}

fn World.lay_blank(edit self, settings: Settings) {
  @shop.new_blank(settings.blank)
  @waiting = none
  @readout = Readout.of(@shop.trial)
}

pub fn World.step(edit self) {
  @ticks += 1
  @dies_forward = saturate(@dies_forward + (if @settings.is_engraving { 0.04 } else { -0.04 }))
  @engraver.step(edit @shop)
  if @shop.job == :idle and not @engraver.is_cutting() { @start_work() }

  // Reading the figures takes several looks at every cell, so it isn't done on each tick.
  was_busy = @shop.job != :idle
  @shop.step()
  @turntable.step(1.0 / ticks_per_second, is_coin_in_use: was_busy)
  if was_busy and @shop.tick % 6 == 0 { @readout = Readout.of(@shop.trial) }

  // Advice waits for the end of a blow, so that it doesn't flicker.
  if @shop.job == :idle { @advice = advise(@readout, @settings.swing) }
}

fn World.start_work(edit self) {
  @shop.swing = @settings.swing
  order = @waiting.take()
  if order == :strike { @shop.strike() }
  if order == :anneal { @shop.anneal() }

  // A blank that hasn't been struck loses nothing by being laid on the new dies.
  if @shop.job == :idle and @shop.are_dies_changed and @shop.trial.blows == 0 {
    @lay_blank(copy @settings)
  }
}
