// A slice through both dies and the metal between them, with the obverse on top. Heights are in
// millimeters above the field of the lower die, and are drawn about twice their true size.
import gpu
import graphics as g
import shading {
  Quad, Rgb, Rgba, Vec2, abs, fract, noise, rgb, saturate, sign, sin, smoothstep, vec2,
}
import ./coin_picture { Look, Pose }
import ./die_picture { steel }
import ./fire
import ./grid
import ./layout { Slot }
import ./light { expose, marking_blue }
import ./maps { Maps }
import ./textures { Surface }
import ./stress { Stress }

const die_height: F32 = 1.25
const collar: F32 = F32(grid.collar_radius) / grid.side
const slot_millimeters: F32 = 6.4

// `origin` is the middle of the lower die's field. `scale` is the pixels across the whole grid, and
// the pixels in a millimeter of height. `row` is where the slice is taken, from 0.0 to 1.0.
pub data Section { origin: Vec2, scale: Vec2, opening: F32, row: F32 }

pub fn Section.new(slot: Slot, opening: F32, row: F32) -> Section {
  scale = vec2(min(slot.size.x * 0.86, slot.size.y * 3.6), slot.size.y / slot_millimeters)
  Section {
    origin: slot.center + vec2(0, slot.size.y / 2 - (die_height + 0.25) * scale.y),
    scale,
    opening,
    row,
  }
}

// Where the hammer lands.
pub fn Section.crown(self) -> Vec2 { @origin - vec2(0, (@opening + die_height) * @scale.y) }

pub fn Section.draw(self, edit pass: g.RenderPass, maps: Maps, look: Look) {
  (front, back, inside) = (maps.surfaces[0], maps.surfaces[1], maps.stress)
  (upper, lower) = (maps.steel[0], maps.steel[1])
  size = @scale * vec2(1.08, @opening + 2 * die_height + 0.2)
  pass.draw_quads(
    gpu.Buffer.of([@origin - vec2(0, @opening * @scale.y / 2)]),
    :alpha,
    center => Quad.rectangle(center, size, 0),
    (pixel, _) => {
      offset = (pixel.position_2d() - @origin) / @scale
      (above, below) = (vec2(0.5 + offset.x, @row), vec2(0.5 - offset.x, @row))
      column = Column {
        x: offset.x,
        ceiling: @opening + upper.sample(above).r,
        floor: -lower.sample(below).r,
        top: Surface.of(front.sample(above)),
        bottom: Surface.of(back.sample(below)),
        inside: Stress.at(inside, :obverse, above),
      }

      @color_at(column, -offset.y, look)
    },
  )
}

// Draws a pointer on each side of a face, to show where the slice is taken.
pub fn draw_ticks(edit pass: g.RenderPass, pose: Pose, row: F32) {
  reach = (0.25 - (row - 0.5).powi(2)).sqrt() - 0.015
  pass.draw_quads(
    gpu.Buffer.of([vec2(-1, 0), vec2(1, 0)]),
    :alpha,
    side => {
      tip = vec2(0.5, row) + side * reach
      Quad.stroke(pose.place(tip), pose.place(tip + side * 0.004), 4)
    },
    (pixel, _) => {
      inside = pixel.uv.x * 0.5 - abs(pixel.uv.y - 0.5)
      rgb(0.75, 0.45, 0.14).with_alpha(saturate(inside * 8))
    },
  )
}

// What lies along one upright line of the slice. `x` is from -0.5 to 0.5 across the grid.
data Column { x: F32, ceiling: F32, floor: F32, top: Surface, bottom: Surface, inside: Stress }

// How much of a pixel is inside an edge that's `depth` millimeters beyond it.
fn Section.cover(self, depth: F32) -> F32 { saturate(depth * @scale.y + 0.5) }

fn Section.color_at(self, column: Column, height: F32, look: Look) -> Rgba {
  (top, bottom) = (@opening + column.top.height, -column.bottom.height)
  mark = if height > @opening / 2 { column.top.mark } else { column.bottom.mark }
  air = rgb(0.004, 0.003, 0.003).mix(marking_blue, smoothstep(0.3, 0.6, mark))
  in_metal = @cover(min(top - height, height - bottom)) * smoothstep(0.42, 0.5, column.top.cover)
  metal = metal_color(column, (height - bottom) / max(top - bottom, 0.01), look)
  upper = min(@depth_in_upper(column.x, height), height - column.ceiling)
  lower =
    min(@depth_in_lower(column.x, height), max(column.floor - height, @past(collar, column.x)))
  in_steel = max(max(height - column.ceiling, column.floor - height), @past(collar, column.x))
  color =
    air.mix(metal, in_metal).mix(@steel_color(column.x, height, upper, lower), @cover(in_steel))
  outline = max(@depth_in_upper(column.x, height), @depth_in_lower(column.x, height))
  expose(color).with_alpha(@cover(outline))
}

// How far x is beyond some distance from the middle, in the same units as heights.
fn Section.past(self, distance: F32, x: F32) -> F32 { (abs(x) - distance) * @scale.x / @scale.y }

// The outline of the upper die, which has sloping shoulders and slides inside the collar.
fn Section.depth_in_upper(self, x: F32, height: F32) -> F32 {
  (from_side, from_top) = (-@past(collar - 0.002, x), @opening + die_height - height)
  min(min(from_side, height), min(from_top, from_top + from_side * 0.25 - 0.65))
}

// The outline of the lower die, with the collar that stands up around it.
fn Section.depth_in_lower(self, x: F32, height: F32) -> F32 {
  (from_side, from_end) = (-@past(0.53, x), min(height + die_height, @opening + 0.3 - height))
  min(min(from_side, from_end), (from_side + from_end - 0.25) * 0.7)
}

// Cut steel is hatched, as it is in a drawing, and has a bright line along each edge.
fn Section.steel_color(self, x: F32, height: F32, upper: F32, lower: F32) -> Rgb {
  slant = if upper > lower { height - @opening } else { -height }
  hatching = smoothstep(0.6, 1, sin((x * @scale.x + slant * @scale.y) * 0.75))
  edge = smoothstep(2.2, 0.6, max(upper, lower) * @scale.y)
  steel * (0.085 - x * 0.07 + hatching * 0.045 + edge * 0.4)
}

// `share` runs from the bottom of the metal to its top. The fibers follow its surfaces, as they do
// in a forging that has been sawn and etched, and arrowheads run along them during a blow.
fn metal_color(column: Column, share: F32, look: Look) -> Rgb {
  fibers = noise(vec2(column.x * 9, share * 22))
  sheen = smoothstep(-0.2, 1, share) * (0.65 + 0.35 * sin(column.x * 13 - share * 1.2))
  shade = (0.16 + fibers * 0.09 + sheen * 0.55) / (1 + column.inside.hardness * 0.5)
  color = match look.lens {
    :pressure => stress.scale_color(column.inside.pressure) * (shade * 1.6)
    :hardness => stress.scale_color(column.inside.hardness) * (shade * 1.6)
    :gaps | :bare => look.color * shade
  }

  flow = column.inside.flow.x
  along = column.x * 34 * sign(flow) + abs(share - 0.5) * 1.1 - look.time * 2.5
  arrows = fract(along).powi(6) * smoothstep(1, 0.94, fract(along))
    * smoothstep(0.5, 0.25, abs(share - 0.5)) * smoothstep(0.03, 0.5, abs(flow)) * look.flow
  lit = (color * (1 - look.flow * 0.55)).mix(rgb(3, 0.9, 0.08), arrows)
  fire.heated(lit, vec2(column.x + 0.5, 0.4 + share * 0.1), look.heat, look.time)
}
