// The hand tools, and what they do to a die.
import math { tau }
import shading { Vec2, direction, modulo, saturate, smoothstep, vec2 }
import ./plate { Plate }

// A tool leaves a dab each time that it has moved by `spacing`. One that `digs` also leaves dabs
// while it's held still. Distances are in a design's units.
pub table Tool | label: Str | radius: F32 | spacing: F32 | digs: Bool | hint: Str {
  graver       | "Graver"   | 2.4         | 0.6          | false      | "Drag on either die to carve it. The graver cuts a fine line."
  gouge        | "Gouge"    | 15          | 3            | true       | "The gouge scoops a hollow, and digs deeper while you hold it."
  beads        | "Beads"    | 3.4         | 7.5          | false      | "The beading punch leaves a row of pellets."
  stars        | "Stars"    | 9           | 19           | false      | "The star punch leaves a star wherever you tap."
  filler       | "Filler"   | 12          | 3            | true       | "The filler puts steel back, so that a cut needs less metal."
}

// `at` is a place in the design, as it reads on the coin.
pub data Dab { tool: Tool, at: Vec2 }

// Whether any part of the tool is over the design.
pub fn Dab.is_on_die(self) -> Bool { @at.length() < 100 + @tool.radius }

// No cut goes deeper than a cell can hold, or strays beyond the design.
pub fn Dab.cut(self, edit steel: Plate) {
  radius = @tool.radius
  steel.rework(@at - radius, @at + radius, (at, before) => {
    if at.length() > 100 { before } else { min(@tool.depth_after(before, (at - @at) / radius), 1) }
  })
}

// `offset` is from the middle of the tool, in radii.
fn Tool.depth_after(self, before: F32, offset: Vec2) -> F32 {
  softness = smoothstep(1, 0, offset.length())
  match self {
    :graver => before + softness * 0.055
    :gouge => before + softness * 0.024
    :beads => before + saturate(1 - offset.length_squared()) * 0.26
    :stars => before + star(offset) * 0.36
    :filler => max(before * (1 - softness * 0.12) - softness * 0.004, 0)
  }
}

// A five-pointed star with a ridge along each arm, from 0.0 at its outline to 1.0 in its middle.
fn star(offset: Vec2) -> F32 {
  off_arm = modulo(offset.x.atan2(-offset.y) + tau / 10, tau / 5) - tau / 10
  saturate(1 - direction(off_arm.abs()).dot(vec2(1, 2.7)) * offset.length())
}

// A tool that's being drawn across a die. `last` is where it left its latest dab.
pub type Stroke { tool: Tool, last: Vec2 }

pub fn Stroke.new(tool: Tool, at: Vec2) -> Stroke { Stroke { tool, last: at } }

pub fn Stroke.dab(self) -> Dab { Dab { tool: @tool, at: @last } }

// The dabs are evenly spaced, so a cut doesn't depend on how fast the pointer moved.
pub fn Stroke.move_to(edit self, at: Vec2) -> List<Dab> {
  step = (at - @last).normalize_or_zero() * @tool.spacing
  var dabs = List<Dab>()
  for _ in 0..((at - @last).length() / @tool.spacing).to_int_clamped(0, 1000) {
    @last += step
    dabs.push(@dab())
  }

  dabs
}
