// The coin as it turns under the lamp.
import gpu
import graphics as g
import shading {
  Quad, Rgb, Rgba, Vec2, Vec3, abs, black, cos, direction, noise, rgb, sin, smoothstep, vec2, vec3,
}
import ./cell { Face }
import ./fire
import ./grid { Spot }
import ./light { Heights, Lamp, expose, lamplight, marking_blue }
import ./maps { Maps }
import ./textures { Surface }
import ./rings
import ./stress { Lens, Stress }
import ./workshop { Piece }

const edge_slices = 14

// No metal is this color, and nor is a mark.
const ring_green = rgb(0.12, 1, 0.1)

// `radius` reaches the side of the grid. `yaw` turns the coin about its upright diameter, and is
// less than a right angle. `roll` turns it in its own plane.
pub data Pose { center: Vec2, radius: F32, yaw: F32 = 0, roll: F32 = 0 }

// `thickness` is in millimeters. `heat` and `flow` run from 0.0 to 1.0, in the fire and in a blow.
pub data Look {
  color: Rgb,
  thickness: F32,
  lens: Lens = :bare,
  heat: F32 = 0,
  flow: F32 = 0,
  time: F32 = 0,
}

pub fn Look.of(piece: Piece) -> Look {
  Look {
    color: light.color_of(piece.blank.alloy),
    thickness: textures.millimeters(piece.coin.opening),
  }
}

// Where a point on the face is in the picture.
pub fn Pose.place(self, uv: Vec2) -> Vec2 {
  quad = @quad(Vec2.zero())
  quad.center + quad.across * (uv.x * 2 - 1) + quad.down * (uv.y * 2 - 1)
}

fn Pose.quad(self, offset: Vec2) -> Quad {
  squash = vec2(max(cos(@yaw), 0.03), 1) * @radius
  across = direction(@roll)
  Quad { center: @center + offset, across: across * squash, down: across.perpendicular() * squash }
}

// How far the back of the coin lies from its front, in the picture.
fn Pose.depth(self, look: Look) -> Vec2 {
  vec2(-sin(@yaw), 0.22) * (look.thickness / textures.width * 2 * @radius)
}

// Turns a direction on the coin's face into one in the picture.
fn Pose.to_picture(self, v: Vec3) -> Vec3 {
  rolled = v.xy().rotate(direction(@roll))
  turned = vec2(v.z, rolled.x).rotate(direction(@yaw))
  vec3(turned.y, rolled.y, turned.x)
}

fn Pose.to_face(self, v: Vec3) -> Vec3 {
  turned = vec2(v.z, v.x).rotate(direction(-@yaw))
  Vec3.of(vec2(turned.y, v.y).rotate(direction(-@roll)), turned.x)
}

pub fn draw(edit pass: g.RenderPass, maps: Maps, face: Face, pose: Pose, look: Look, lamp: Lamp) {
  (surface, inside) = (maps.surfaces[Int(face)], maps.stress)
  away = lamp.direction_from(pose.center).xy() * (pose.radius * -0.11)
  pass.draw_quads(
    gpu.Buffer.of([away]),
    :alpha,
    offset => pose.quad(offset),
    (pixel, _) => black.with_alpha(smoothstep(0.1, 1, surface.sample(pixel.uv, 4.5).a) * 0.75),
  )

  if look.heat > 0 {
    fire.draw(edit pass, pose.center, pose.radius, look.heat, look.time)
  }

  // The edge is a stack of copies of the outline, from the back of the coin to the front.
  depth = pose.depth(look)
  pass.draw_quads(
    gpu.Buffer.filled_by(edge_slices, k => 0.5 - F32(k) / edge_slices),
    :alpha,
    share => pose.quad(depth * share),
    (pixel, share) => edge_color(surface, pixel, share, pose, look, lamp),
  )
  pass.draw_quads(
    gpu.Buffer.of([depth * -0.5]),
    :alpha,
    offset => pose.quad(offset),
    (pixel, _) => face_color(surface, Stress.at(inside, face, pixel.uv), pixel, pose, look, lamp),
  )
}

// A ring's line is as wide at any size of coin, and has a dark edge so that it shows on any metal.
pub fn draw_rings(edit pass: g.RenderPass, centers: [Spot], face: Face, pose: Pose, look: Look) {
  if centers.is_empty() { return }
  (front, shift) = (pose.quad(Vec2.zero()), pose.depth(look) * -0.5)
  radius = pose.radius * 2 * rings.radius / grid.side
  extent = radius + 3
  pass.draw_quads(
    gpu.Buffer.of(centers.map(spot => pose.place(uv_of(spot, face)) + shift)),
    :alpha,
    center => Quad {
      center,
      across: front.across * (extent / pose.radius),
      down: front.down * (extent / pose.radius),
    },
    (pixel, _) => {
      off_line = abs((pixel.uv - 0.5).length() * 2 * extent - radius)
      black.mix(ring_green, smoothstep(1.4, 0.7, off_line))
        .with_alpha(smoothstep(2.3, 1.3, off_line))
    },
  )
}

// The reverse reads as the mirror image of the grid.
fn uv_of(spot: Spot, face: Face) -> Vec2 {
  uv = (vec2(F32(spot % grid.side), F32(spot / grid.side)) + 0.5) / grid.side
  if face == :obverse { uv } else { vec2(1 - uv.x, uv.y) }
}

fn outline(cover: F32) -> F32 { smoothstep(0.42, 0.54, cover) }

fn edge_color(
  surface: g.Texture,
  pixel: g.Fragment,
  share: F32,
  pose: Pose,
  look: Look,
  lamp: Lamp,
) -> Rgba? {
  outward = pixel.uv - 0.5
  if outward.length() < 0.2 and cos(pose.yaw) > 0.2 { return none }
  cover = outline(surface.sample(pixel.uv).a)
  if cover == 0 { return none }

  normal = pose.to_picture(Vec3.of(outward.normalize_or_zero(), 0.3 - share).normalize_or_zero())
  streaks = 0.7 + 0.6 * noise(outward.normalize_or_zero() * 40)
  color =
    light.shine(look.color * streaks, normal, lamp.direction_from(pixel.position_2d()), 0.7, 1)
  expose(fire.heated(color + look.color * 0.02, pixel.uv, look.heat * 0.8, look.time))
    .with_alpha(cover)
}

fn face_color(
  texture: g.Texture,
  inside: Stress,
  pixel: g.Fragment,
  pose: Pose,
  look: Look,
  lamp: Lamp,
) -> Rgba? {
  uv = pixel.uv
  heights = Heights.for_width(pose.radius * 2 * lamp.pixel_ratio)
  surface = Surface.of(texture.sample(uv, heights.level))
  if outline(surface.cover) == 0 { return none }

  toward_lamp = lamp.direction_from(pixel.position_2d())
  on_face = pose.to_face(toward_lamp)
  dome = Vec3.of((uv - 0.5) * 0.38, 0)
  normal =
    pose.to_picture((heights.normal(texture, uv) + pitting(uv, surface) + dome).normalize_or_zero())
  lit = heights.lit(texture, uv, on_face)

  // The fields of a die are polished, and its engraving is left frosted.
  frost = max(surface.roughness, smoothstep(0.01, 0.08, surface.height) * 0.65)
  metal = light.shine(look.color, normal, toward_lamp, lit, frost)
    + look.color * lamplight * (luster(uv, on_face) * lit * (1 - frost))
  color = colored_by(look, metal * heights.openness(texture, uv), uv, surface, inside)

  // The coin darkens under a blow, so that the streaks of its flow stand out.
  expose(fire.heated(color * (1 - look.flow * 0.55), uv, look.heat, look.time))
    .with_alpha(outline(surface.cover))
}

// Metal that hasn't touched a die keeps the pitted skin that it was cast with.
fn pitting(uv: Vec2, surface: Surface) -> Vec3 {
  at = uv.rotate(vec2(170, 110))
  vec3(noise(at) - 0.5, noise(at + 40.5) - 0.5, 0) * (0.02 + surface.roughness * 0.1)
}

// Flowing metal leaves fine lines that run outward. They catch the light in two spokes, which wheel
// around as the coin turns.
fn luster(uv: Vec2, toward_lamp: Vec3) -> F32 {
  outward = (uv - 0.5).normalize_or_zero()
  spokes = (1 - abs(outward.dot(toward_lamp.xy().normalize_or_zero()))).powi(3)
  spokes * (0.16 + 0.1 * noise(outward * 90)) * smoothstep(0, 0.25, (uv - 0.5).length())
}

fn colored_by(look: Look, metal: Rgb, uv: Vec2, surface: Surface, inside: Stress) -> Rgb {
  shade = 0.15 + min(metal.r, 1)
  match look.lens {
    :gaps => marked(metal, uv, surface.mark * (1 - look.heat))
    :pressure => stress.scale_color(inside.pressure) * shade
    :hardness => stress.scale_color(inside.hardness) * shade
    :bare => metal
  }
}

// A mark is a stain of blue, which is hatched, and darker along its border.
fn marked(metal: Rgb, uv: Vec2, mark: F32) -> Rgb {
  hatching = smoothstep(0.2, 0.8, sin((uv.x + uv.y) * 330))
  border = smoothstep(0.95, 0.6, mark)
  stain = marking_blue * ((0.1 + min(metal.r, 1)) * (1 - max(hatching * 0.4, border * 0.5)))
  metal.mix(stain, smoothstep(0.35, 0.6, mark) * 0.92)
}
