fn is_near(depth: F32, wanted: F32) -> Bool { (depth - wanted).abs() < 0.01 }

test "a line is as deep as its pen in the middle, and ends at the pen's width" {
  var plate = Plate {}
  plate.line(path.points("-20,10 30,10"), Pen { width: 8, depth: 0.3 })
  expect is_near(plate.depth_at(vec2(25, 10)), 0.3)
  expect plate.depth_at(vec2(25, 13)) > 0 and plate.depth_at(vec2(25, 15)) == 0
  expect plate.depth_at(vec2(-25, 10)) == 0 and plate.depth_at(vec2(25, -10)) == 0
}

test "modeling changes what has been cut, and leaves the field flat" {
  var plate = Plate {}
  plate.line(path.points("-20,0 20,0"), Pen { width: 8, depth: 0.3 })
  plate.line(path.points("0,-20 0,20"), Pen { width: 8, depth: 0.1, mode: :model })
  expect is_near(plate.depth_at(vec2(0, 0)), 0.4) and plate.depth_at(vec2(0, 15)) == 0
}

test "a cushion is deepest in the middle, and stays inside its outline" {
  var plate = Plate {}
  plate.cushion(path.points("0,-40 60,-40 60,0 0,0"), 0.1, 0.5, 8)
  expect is_near(plate.depth_at(vec2(30, -20)), 0.5)
  expect 0.1 < plate.depth_at(vec2(2, -20)) < 0.4
  expect is_near(plate.depth_at(vec2(-2, -20)), 0) and is_near(plate.depth_at(vec2(-20, 30)), 0)
}

test "a curve passes through each of its points" {
  line = path.curve("0,0 10,-5 20,0")
  expect path.points("0,0 10,-5 20,0").all(knot => line.has(knot))
}
