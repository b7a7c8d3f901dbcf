// The flames that heat the coin, and the glow that they give it.
import gpu
import graphics as g
import shading { Quad, Rgb, Vec2, exp, noise, rgb, smoothstep, vec2 }

// The color of hot metal, as `heat` goes from 0.0 to 1.0.
pub fn embers(heat: F32) -> Rgb {
  rgb(1.6 * heat, 0.24 * heat.powi(3), 0.02 * heat.powi(5)) * heat
}

// Metal is dark and then glows as it gets hot. Its relief still shows in the glow.
pub fn heated(metal: Rgb, uv: Vec2, heat: F32, time: F32) -> Rgb {
  shimmer = noise(uv * 5 + vec2(0, time * 0.9))
  edge_first = (uv - 0.5).length() * 0.4
  metal * (1 - heat * 0.93)
    + embers(heat * (0.36 + shimmer * 0.16 + edge_first + min(metal.r, 1) * 0.5))
}

// Draws flames that lick up from behind a disc.
pub fn draw(edit pass: g.RenderPass, center: Vec2, radius: F32, heat: F32, time: F32) {
  pass.draw_quads(
    gpu.Buffer.of([center]),
    :add,
    at => Quad.square(at, radius * 2),
    (pixel, at) => flames((pixel.position_2d() - at) / radius, heat, time + at.x).opaque(),
  )
}

fn flames(at: Vec2, heat: F32, time: F32) -> Rgb {
  rising = at * vec2(5, 2.2) + vec2(0, time * 3.4)
  tongues = noise(rising + noise(rising * 1.7) * 0.9) * 0.7 + noise(rising * 2.6) * 0.3
  reach = heat * tongues.powi(2) * (0.2 + smoothstep(0.8, -0.9, at.y) * 0.85)
  outside = max(at.length() - 0.8, 0)
  glow = exp(outside * -3.5) * smoothstep(2, 1.2, at.length()) * heat
  embers(smoothstep(reach + 0.001, -reach * 0.4, outside) * 1.3) * 0.7
    + rgb(0.16, 0.025, 0.002) * glow
}
