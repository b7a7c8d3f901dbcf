// How the visitor is looking at the bench. Nothing here changes a coin or a die.
import shading { saturate }
import ./turntable { Turntable }
import ./workshop { ticks_per_second }

const ticks_per_hour = 3600 * ticks_per_second

// `dies_forward` goes from 0.0 to 1.0 as the dies change places with the coin. `slice` is how far
// down the coin its section is taken.
pub type Viewpoint {
  pub turntable: Turntable = Turntable(),
  pub readonly dies_forward: F32 = 0,
  pub readonly slice: F32 = 0.42,
  ticks: Int = 0,
}

pub fn Viewpoint.new() -> Viewpoint { Viewpoint {} }

// This starts again each hour, since a shader can't count far.
pub fn Viewpoint.seconds(self) -> F32 { F32(@ticks % ticks_per_hour) / ticks_per_second }

pub fn Viewpoint.slice_at(edit self, row: F32) { @slice = row.clamp(0.08, 0.92) }

// Moves the dies a tick's worth toward the middle of the bench, or away from it.
pub fn Viewpoint.slide_dies(edit self, is_engraving: Bool) {
  @dies_forward = saturate(@dies_forward + (if is_engraving { 0.04 } else { -0.04 }))
}

pub fn Viewpoint.step(edit self, is_coin_in_use: Bool) {
  @ticks += 1
  @turntable.step(1.0 / ticks_per_second, is_coin_in_use)
}
