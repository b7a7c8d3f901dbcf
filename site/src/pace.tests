test "a second is 60 ticks, unless its frames are too few for two each" {
  (frames, wanted) = each((144, 60), (60, 60), (30, 60), (10, 20))
  var pace = Pace(0.0), ticks = 0
  for frame in 1..=frames {
    ticks += pace.ticks_for_frame(F64(frame) * 1000.0 / F64(frames))
  }

  expect ticks == wanted
}
