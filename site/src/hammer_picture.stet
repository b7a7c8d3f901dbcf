// The hammer, which swings about a wrist that's off to the right.
import gpu
import graphics as g
import shading { Quad, Rgb, Rgba, Vec2, direction, exp, noise, rgb, saturate, smoothstep, vec2 }
import ./die_picture { steel }
import ./hammer { Swing, blow_ticks }
import ./light { expose }
import ./workshop { Activity, windup_ticks }

// These are in units of half the head's width, from the middle of its striking face.
const wrist = vec2(11, -1.3)
const head_middle = vec2(0, -1.3)

// The hammer hovers this many radians above the die between blows.
const resting: F32 = 0.07

table backswing(swing: Swing) -> F32 {
  :light => 0.16
  :firm  => 0.26
  :heavy => 0.36
}

// It's drawn back slowly and falls fast, and stays on the die until the blow is nearly spent.
pub fn lift(activity: Activity, tick: Size, swing: Swing) -> F32 {
  match activity {
    :windup => {
      progress = F32(tick) / windup_ticks
      raised = resting + (backswing(swing) - resting) * smoothstep(0, 0.65, progress)
      raised * (1 - saturate((progress - 0.72) / 0.28).powi(2))
    }
    :blow => resting * smoothstep(0.65, 1, F32(tick) / blow_ticks)
    :idle | :heat => resting
  }
}

pub fn draw(edit pass: g.RenderPass, crown: Vec2, unit: F32, angle: F32) {
  pivot = crown + wrist * unit
  pass.draw_quads(
    gpu.Buffer.of([pivot + (vec2(-5, 0) * unit).rotate(direction(angle))]),
    :alpha,
    center => Quad.rectangle(center, vec2(15, 3.6) * unit, angle),
    (pixel, _) => color_at(
      (pixel.position_2d() - pivot).rotate(direction(-angle)) / unit + wrist,
      unit,
    ),
  )
}

fn color_at(at: Vec2, unit: F32) -> Rgba {
  from_middle = at - head_middle
  in_head = saturate(depth_in_head(from_middle) * unit + 0.5)
  girth = 0.27 + smoothstep(2, 9, at.x) * 0.13
  in_handle = saturate(min(girth - from_middle.y.abs(), at.x + 1.2) * unit + 0.5)
  color = wood(at.x, from_middle.y / girth).mix(forged_steel(from_middle), in_head)

  // The handle runs off into the dark.
  expose(color).with_alpha(max(in_head, in_handle * smoothstep(11.5, 7, at.x)))
}

// The head is a square block with a beveled face, and tapers to a wedge at the back.
fn depth_in_head(at: Vec2) -> F32 {
  from_side = 1 - max(-at.y - 0.45, 0) * 0.55 - at.x.abs()
  from_face = min(1.3 - at.y, at.y + 1.7)
  min(min(from_side, from_face), (from_side + from_face - 0.16) * 0.7)
}

fn forged_steel(at: Vec2) -> Rgb {
  highlight = exp((at.x + 0.5).powi(2) * -9) * 0.9 + exp((at.x - 0.8).powi(2) * -40) * 0.15
  polish = 0.35 + smoothstep(0.85, 0.95, at.y) * 0.8 + smoothstep(-0.4, -0.5, at.y) * 0.35
  dents = 0.8 + noise(at * 6) * 0.4
  steel * ((0.1 + highlight) * polish * dents + smoothstep(0.08, 0, depth_in_head(at)) * 0.2)
}

// `across` runs from -1.0 on top of the handle to 1.0 underneath.
fn wood(along: F32, across: F32) -> Rgb {
  grain = 0.7 + noise(vec2(along * 0.6, across * 5)) * 0.6
  rgb(0.42, 0.19, 0.06) * ((0.12 + exp((across + 0.45).powi(2) * -2.5)) * grain)
}
