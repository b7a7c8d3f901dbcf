test "a blank is a whole disc about 31 mm across, which the design's edge never trims" (
  blank: Blank,
  seed: u16,
) {
  set_time_limit(2m)
  for spot in 0..cell_count {
    if grid.is_within(spot, 74) { expect blank.metal_at(spot, seed) == blank.tenths * 100_000 }
    if not grid.is_within(spot, 79) { expect cover_at(spot, seed) == 0 }
  }
}
