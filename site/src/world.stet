// The workshop as a visitor meets it: what they've asked for, and what they're shown.
import ./cell { Face }
import ./readout { Readout }
import ./settings { Settings }
import ./turntable { Turntable }
import ./workshop { Workshop, ticks_per_second }

const ticks_per_hour = 3600 * ticks_per_second

pub type Order = strike | anneal | new_blank | turn(radians: F32) | let_go

// `waiting` is an order that came while the hammer or the fire was busy.
pub type World {
  pub readonly shop: Workshop,
  pub readonly settings: Settings,
  pub readonly readout: Readout,
  pub readonly turntable: Turntable = Turntable(),
  waiting: Order? = none,
  ticks: Int = 0,
}

pub fn World.new(settings: Settings = Settings {}) -> World {
  shop = Workshop(settings.designs[0], settings.designs[1], settings.blank)
  World { readout: Readout.of(shop.trial), shop, settings }
}

// This starts again each hour, since a shader can't count far.
pub fn World.seconds(self) -> F32 { F32(@ticks % ticks_per_hour) / ticks_per_second }

pub fn World.adjust(edit self, settings: Settings) {
  for face in Face.all { @shop.recut(face, settings.designs[Int(face)]) }
  if settings.blank != @settings.blank { @lay_blank(settings) }
  @settings = settings
}

pub fn World.obey(edit self, order: Order) {
  match order {
    :strike | :anneal => @waiting = order
    :new_blank => @lay_blank(copy @settings)
    :turn(radians) => @turntable.drag(radians)
    :let_go => @turntable.release()
  }
}

fn World.lay_blank(edit self, settings: Settings) {
  @shop.new_blank(settings.blank)
  @waiting = none
  @readout = Readout.of(@shop.trial)
}

pub fn World.step(edit self) {
  @ticks += 1
  if @shop.job == :idle { @start_work() }

  // Reading the figures takes several looks at every cell, so it isn't done on each tick.
  was_busy = @shop.job != :idle
  @shop.step()
  @turntable.step(1.0 / ticks_per_second, is_coin_in_use: was_busy)
  if was_busy and @shop.tick % 6 == 0 { @readout = Readout.of(@shop.trial) }
}

fn World.start_work(edit self) {
  @shop.swing = @settings.swing
  order = @waiting.take()
  if order == :strike { @shop.strike() }
  if order == :anneal { @shop.anneal() }

  // A blank that hasn't been struck loses nothing by being laid on the new dies.
  if @shop.job == :idle and @shop.are_dies_changed and @shop.trial.blows == 0 {
    @lay_blank(copy @settings)
  }
}
