// The one low lamp, and how metal looks under it. Places are in the page's pixels, and z points at
// the viewer.
import graphics as g
import shading { Rgb, Vec2, Vec3, exp, log2, rgb, saturate, smoothstep, tanh, vec2, vec3 }
import ./blank { Alloy }
import ./plate
import ./textures

pub const lamplight = rgb(1.15, 1.06, 0.93)
const skylight = rgb(0.7, 0.75, 0.85)

// Gaps are marked in the blue that an engineer uses to see where two parts touch.
pub const marking_blue = rgb(0.03, 0.33, 1.3)

pub table color_of(alloy: Alloy) -> Rgb {
  :gold   => rgb(1, 0.56, 0.12)
  :silver => rgb(0.88, 0.9, 0.94)
  :bronze => rgb(0.88, 0.35, 0.14)
}

// Lets bright colors fade gently to white.
pub fn expose(color: Rgb) -> Rgb { color.map(tanh) }

// `at` is above the bench, and `reach` is about how far the light carries. The screen has
// `pixel_ratio` pixels across each of the page's.
pub data Lamp { at: Vec3, reach: F32, pixel_ratio: F32 }

pub fn Lamp.direction_from(self, place: Vec2) -> Vec3 {
  (@at - Vec3.of(place, 0)).normalize_or_zero()
}

// `normal` and `toward_lamp` are directions. `lit` is 0.0 in shadow and 1.0 in the open.
pub fn shine(color: Rgb, normal: Vec3, toward_lamp: Vec3, lit: F32, roughness: F32) -> Rgb {
  halfway = saturate(normal.dot((toward_lamp + vec3(0, 0, 1)).normalize_or_zero()))
  satin = saturate(normal.dot(toward_lamp)).powi(3) * (0.7 + roughness * 1.1)
  glint = (halfway.powi(18) * 1.1 + halfway.powi(80) * 3) * (1 - roughness * 0.6)

  // Polished metal mirrors the bright ceiling over the lamp, in a band that slides as it turns.
  slant = normal.dot(vec3(-0.8, -0.6, 0)) - 0.07
  sheen = exp(slant * slant * -70 / (1 + roughness * 5)) * (0.3 - roughness * 0.14)

  // A window on the far side of the room keeps the slopes that face away from being black.
  window = smoothstep(0.8, 1, normal.dot(vec3(0.7, 0.35, 0.62)))
  color * (
    lamplight * ((satin + glint) * lit + sheen * (0.3 + lit * 0.7))
      + skylight * (0.05 + window * 0.2)
  )
}

// A texture of heights in millimeters, and how to read it. `level` is the mipmap that suits the
// size that it's drawn at, and `sign` is -1.0 if it holds depths.
pub data Heights { level: F32, sign: F32 }

pub fn Heights.for_width(pixels: F32, sign: F32 = 1) -> Heights {
  Heights { level: max(log2(F32(plate.side) / max(pixels, 1)) - 0.3, 0), sign }
}

fn Heights.at(self, texture: g.Texture, uv: Vec2) -> F32 { texture.sample(uv, @level).r * @sign }

pub fn Heights.normal(self, texture: g.Texture, uv: Vec2) -> Vec3 {
  step = exp(@level * 0.69) * 0.8 / plate.side
  across = @at(texture, uv - vec2(step, 0)) - @at(texture, uv + vec2(step, 0))
  down = @at(texture, uv - vec2(0, step)) - @at(texture, uv + vec2(0, step))

  // The slopes are drawn steeper than they are, as an engraver's eye would see them.
  vec3(across, down, step * textures.width * 1.1).normalize_or_zero()
}

// How much of the lamp gets past the relief, given its direction in the texture's own axes.
pub fn Heights.lit(self, texture: g.Texture, uv: Vec2, toward_lamp: Vec3) -> F32 {
  here = @at(texture, uv)
  var lit: F32 = 1
  for k in 1..=5 {
    along = toward_lamp * (F32(k) * 0.14)
    clearance = here + along.z * 0.9 - @at(texture, uv + along.xy() / textures.width)
    lit = min(lit, smoothstep(-0.07, 0.04, clearance))
  }

  lit
}

// Crevices gather tarnish, and are darker.
pub fn Heights.openness(self, texture: g.Texture, uv: Vec2) -> F32 {
  sunk = texture.sample(uv, 3).r * @sign - @at(texture, uv)
  1 - 0.62 * smoothstep(-0.02, 0.09, sunk)
}
