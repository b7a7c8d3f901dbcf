test "each picture is about half a millimeter deep, and leaves room for the lettering" {
  motif = each(Motif.all.filter(motif => motif != :plain))
  plate = motif.draw()
  expect plate.depths.any(depth => depth > 0.4) and plate.depths.all(depth => 0 <= depth < 0.9)
  for k in 0..360 {
    expect plate.depth_at(direction(F32(k) * tau / 360) * 76) < 0.01
  }
}
