// A die as its engraver sees it: sunk into steel, and the mirror image of the coin.
import gpu
import graphics as g
import shading { Quad, Rgb, Rgba, Vec2, Vec3, black, noise, rgb, smoothstep, vec2, vec3 }
import ./carving { Tool }
import ./layout { Slot }
import ./light { Heights, Lamp, expose }
import ./plate

pub const steel = rgb(0.33, 0.39, 0.48)

// These are in a design's units.
const face_radius: F32 = 105
const shank_radius: F32 = 112
const shank_drop: F32 = 7

pub fn draw(edit pass: g.RenderPass, depths: g.Texture, slot: Slot, lamp: Lamp) {
  unit = slot.radius() * 2 / plate.span
  heights = Heights.for_width(slot.radius() * 2 * lamp.pixel_ratio, sign: -1)
  pass.draw_quads(
    gpu.Buffer.of([slot.center]),
    :alpha,
    center => Quad.square(center, slot.radius() * 1.3),
    (pixel, center) => {
      at = (pixel.position_2d() - center) / unit
      toward_lamp = lamp.direction_from(pixel.position_2d())
      below = shank(at, toward_lamp, unit)
      cover = smoothstep(0.6, -0.6, (at.length() - shank_radius) * unit)
      if cover == 0 { return below }
      below.mix(expose(top(depths, heights, at, toward_lamp)).opaque(), cover)
    },
  )
}

// Rings the part of the die that a tool would cut. `at` is as it reads on the coin.
pub fn draw_tool(edit pass: g.RenderPass, slot: Slot, at: Vec2, tool: Tool) {
  unit = slot.radius() * 2 / plate.span
  radius = tool.radius * unit
  pass.draw_quads(
    gpu.Buffer.of([slot.center + vec2(-at.x, at.y) * unit]),
    :alpha,
    center => Quad.square(center, radius + 3),
    (pixel, center) => {
      off_ring = ((pixel.position_2d() - center).length() - radius).abs()
      rgb(1, 0.5, 0.08).with_alpha(smoothstep(1.6, 0.6, off_ring))
    },
  )
}

// The side of the die, and its shadow on the bench.
fn shank(at: Vec2, toward_lamp: Vec3, unit: F32) -> Rgba {
  foot = at - vec2(0, shank_drop)
  shadow = smoothstep(shank_radius + 16, shank_radius - 14, (foot + toward_lamp.xy() * 16).length())
  normal = vec3(at.x / shank_radius, 0.2, 0.5).normalize_or_zero()
  side = light.shine(steel * 0.3, normal, toward_lamp, 1, 1)
  cover = smoothstep(0.6, -0.6, (foot.length() - shank_radius) * unit)
  black.with_alpha(shadow * 0.8).mix(expose(side).opaque(), cover)
}

fn top(depths: g.Texture, heights: Heights, at: Vec2, toward_lamp: Vec3) -> Rgb {
  mirror = vec3(-1, 1, 1)
  uv = at * mirror.xy() / plate.span + 0.5
  chamfer = smoothstep(face_radius - 0.6, face_radius + 0.6, at.length())
  tilt = at.normalize_or_zero() * (chamfer * 0.8) + at * 0.0008
  normal = (heights.normal(depths, uv) * mirror + Vec3.of(tilt, 0)).normalize_or_zero()

  // The lathe has left rings on the face, and the tools leave fresh steel bright.
  rings = 0.88 + 0.24 * noise(vec2(at.length() * 1.1, 0))
  fresh = smoothstep(0, 0.05, depths.sample(uv, heights.level).r)
  color = steel * (rings * 0.45 * (1 - fresh) + fresh * 1.35)
  light.shine(
    color,
    normal,
    toward_lamp,
    heights.lit(depths, uv, toward_lamp * mirror),
    fresh * 0.6,
  )
}
