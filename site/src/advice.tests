const half_struck = Readout { filled: [50, 50], field: 1_500_000, blows: 2, resistance: 3000 }

test "a swing that has stopped working is blamed on hardness first, then the swing, then the blank" {
  expect advise(half_struck, :firm) == :flowing
  stuck = Readout { ..half_struck, resistance: 9000 }
  expect advise(Readout { ..stuck, hardness: 180 }, :firm) == :hard
  expect advise(stuck, :firm) == :weak
  expect advise(stuck, :heavy) == :thin
}

test "a coin isn't finished until both faces are" {
  expect advise(Readout { ..half_struck, filled: [100, 99] }, :firm) == :flowing
  expect advise(Readout { ..half_struck, filled: [100, 100] }, :firm) == :full
}

test "dies that have reached their stop can't be driven further" {
  expect advise(Readout { ..half_struck, field: min_opening }, :heavy) == :thin
}

test "dies that the metal has stopped call for no more blows, heat or harder swings" {
  packed = Readout {
    ..half_struck,
    is_packed: true,
    hardness: each(100, 180),
    resistance: each(3000, 9000),
  }

  swing = each(Swing.all)
  expect advise(packed, swing) == :packed
  expect advise(Readout { ..packed, filled: [100, 100] }, swing) == :full
}

test "with the thickest blank and the shallowest dies, only the reason is given" {
  cornered = Leeway { can_swing_harder: true, can_be_thicker: false, can_be_shallower: false }
  expect Advice.thin.words(cornered) == "The blank is too thin to give any more."
  expect Advice.packed.words(cornered).ends_with("needs all the space between them.")
}
