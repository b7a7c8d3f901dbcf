// Streaks of light on a face, which run the way that the metal is flowing.
import gpu
import graphics as g
import math { pi }
import shading { Quad, Vec2, fract, random, rgb, sin, smoothstep, vec2 }
import ./cell { Face }
import ./coin_picture { Look, Pose }
import ./stress { Stress }

const streak_count = 2200

pub fn draw(edit pass: g.RenderPass, texture: g.Texture, face: Face, pose: Pose, look: Look) {
  pass.draw_quads(
    gpu.Buffer.filled_by(streak_count, k => Streak.new(k, texture, face, look.time)),
    :alpha,
    streak => Quad.stroke(pose.place(streak.tail), pose.place(streak.head), pose.radius * 0.007),
    (pixel, streak) => {
      core = smoothstep(0.5, 0.1, (pixel.uv.y - 0.5).abs()) * pixel.uv.x
      rgb(1, 0.3, 0.02)
        .mix(rgb(1, 0.8, 0.35), core * core)
        .with_alpha(core * streak.strength * look.flow)
    },
  )
}

data Streak { tail: Vec2, head: Vec2, strength: F32 }

// Each streak sets out from a random place, fades in and out, and then starts from another.
fn Streak.new(k: Int, texture: g.Texture, face: Face, time: F32) -> Streak {
  age = time * 1.8 + random(k)
  seed = 2 *% (k +% age.to_int_clamped() *% streak_count)
  start = vec2(random(seed), random(seed +% 1))
  flow = Stress.at(texture, face, start).flow
  tail = start + flow * ((fract(age) - 0.8) * 0.04)

  // A streak fades out before it would leave the metal.
  ahead = Stress.at(texture, face, tail + flow * 0.035).flow
  Streak {
    tail,
    head: tail + flow * 0.03,
    strength: sin(fract(age) * pi) * smoothstep(0.03, 0.3, min(flow.length(), ahead.length())),
  }
}
