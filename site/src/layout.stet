// Where things go in the picture. The style sheet arranges empty slots, and the canvas behind them
// draws in each, so the picture follows the page at any size.
import page
import shading { Vec2, vec2 }

pub data Slot { center: Vec2, size: Vec2 }

pub fn Slot.radius(self) -> F32 { min(@size.x, @size.y) / 2 }

pub fn Slot.mix(self, other: Slot, share: F32) -> Slot {
  Slot { center: @center.mix(other.center, share), size: @size.mix(other.size, share) }
}

// Each pair is for the obverse and then the reverse.
pub data Layout { size: Vec2, large: [Slot; 2], small: [Slot; 2], section: Slot, tray: Slot }

pub fn measure() -> Layout? {
  canvas = try page.rect("canvas")
  Layout {
    size: vec2(F32(canvas.width), F32(canvas.height)),
    large: [try slot(".large-obverse", canvas), try slot(".large-reverse", canvas)],
    small: [try slot(".small-obverse", canvas), try slot(".small-reverse", canvas)],
    section: try slot(".section", canvas),
    tray: try slot(".tray-slot", canvas),
  }
}

fn slot(selector: Str, canvas: page.Rect) -> Slot? {
  box = try page.rect(selector)
  size = vec2(F32(box.width), F32(box.height))
  Slot { center: vec2(F32(box.x - canvas.x), F32(box.y - canvas.y)) + size / 2, size }
}
