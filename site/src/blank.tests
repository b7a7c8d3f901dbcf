test "a blank is a whole disc about 31 mm across, which the design's edge never trims" (
  blank: Blank,
  seed: u16,
) {
  set_time_limit(2m)
  for spot in 0..cell_count {
    if grid.is_within(spot, 74) { expect blank.metal_at(spot, seed) == blank.tenths * 100_000 }
    if not grid.is_within(spot, 79) { expect cover_at(spot, seed) == 0 }
  }
}

test "a cubic centimeter weighs what the tables of density say" {
  // That's a millimeter of metal over 25,000 cells.
  weights = Alloy.all.map(alloy => Blank { alloy }.centigrams(25_000 * millimeter))
  expect weights == [1930, 1050, 880]
}
