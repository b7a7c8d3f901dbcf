// The lines that designs are drawn with. A design is 100 units in radius, and y runs down.
import shading { Vec2, vec2 }

const points_per_span = 5

// Reads points that are written as "x,y x,y". They only ever come from this program's own designs.
pub fn points(text: Str) -> List<Vec2> {
  text.words().list().map(word => {
    (x, y) = word.utf8_lossy().cut(',')
    vec2(number(x), number(y else ""))
  })
}

fn number(text: Str) -> F32 { F32(text.to_float() else panic("a design has a bad number")) }

pub fn curve(text: Str) -> List<Vec2> { smooth(points(text)) }

// A Catmull-Rom spline through the points. To make a corner, give its point twice.
pub fn smooth(knots: [Vec2]) -> List<Vec2> {
  last = knots.size - 1
  var line = List<Vec2>()
  for k in 0..last {
    (a, b, c, d) = (knots[max(k - 1, 0)], knots[k], knots[k + 1], knots[min(k + 2, last)])
    if b == c { continue }
    for step in 0..points_per_span {
      t = F32(step) / points_per_span
      bend = (a * 2 - b * 5 + c * 4 - d) + ((b - c) * 3 + d - a) * t
      line.push(b + (c - a + bend * t) * (t / 2))
    }
  }

  line + [knots[last]]
}

pub fn mirrored(line: [Vec2]) -> List<Vec2> { line.map(point => vec2(-point.x, point.y)) }

// The line that's `share` of the way from one to another, which has as many points.
pub fn between(from: [Vec2], to: [Vec2], share: F32) -> List<Vec2> {
  List.filled_by(from.size, k => from[k].mix(to[k], share))
}

// The distance to a line's nearest point, and how far along the line that is, from 0.0 to 1.0.
pub fn nearest(line: [Vec2], at: Vec2) -> (F32, F32) {
  var least: F32 = 1e9, progress: F32 = 0
  for k in 1..line.size {
    (offset, span) = (at - line[k - 1], line[k] - line[k - 1])
    share = (offset.dot(span) / max(span.length_squared(), 1e-6)).clamp(0, 1)
    squared = (offset - span * share).length_squared()
    if squared < least { (least, progress) = (squared, F32(k - 1) + share) }
  }

  (least.sqrt(), progress / F32(line.size - 1))
}
