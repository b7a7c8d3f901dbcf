fn drawn(tool: Tool, steps: Int, take steel: Plate = Plate {}) -> Plate {
  var stroke = Stroke(tool, vec2(-30, 0))
  for k in 1..=steps {
    for dab in stroke.move_to(vec2(F32(k) * 61 / F32(steps) - 30, 0)) { dab.cut(edit steel) }
  }

  steel
}

test "a line is as deep when it's drawn quickly as when it's drawn slowly" {
  (quick, slow) = (drawn(:graver, 1), drawn(:graver, 200))
  expect 0.18 < quick.depth_at(vec2(0, 0)) < 0.25 and quick.depth_at(vec2(0, 3)) == 0
  expect (quick.depth_at(vec2(0, 0)) - slow.depth_at(vec2(0, 0))).abs() < 0.001
}

test "the filler takes a cut back toward the field" {
  cut = drawn(:gouge, 1)
  expect 0 <= drawn(:filler, 1, cut).depth_at(vec2(0, 0)) < cut.depth_at(vec2(0, 0)) * 0.6
}

test "a star has a point at the top, and a notch at the bottom" {
  var steel = Plate {}
  Dab { tool: :stars, at: vec2(0, 0) }.cut(edit steel)
  expect steel.depth_at(vec2(0, -6)) > 0 and steel.depth_at(vec2(0, 6)) == 0
}

test "no tool cuts too deep, or outside the design" {
  tool = each(Tool.all)
  var steel = Plate {}
  for _ in 0..100 {
    for x in [0, 99, 500] { Dab { tool, at: vec2(F32(x), 0) }.cut(edit steel) }
  }

  expect steel.depths.all(depth => 0 <= depth <= 1)
  expect steel.depth_at(vec2(101, 0)) == 0
}

test "a tool that isn't on the die can't change it" {
  (tool, angle) = (each(Tool.all), each(0, 1, 2, 4))
  dab = Dab { tool, at: direction(F32(angle)) * (100.01 + tool.radius) }
  level = Plate { depths: List.filled(plate.side * plate.side, 0.5) }
  var steel = copy level
  dab.cut(edit steel)
  expect not dab.is_on_die() and steel == level
  expect Dab { ..dab, at: dab.at * 0.99 }.is_on_die()
}
