import shading { vec2 }
import ./audit { expect_depths }
import ./carving { Tool }

fn lettered(legend: Str) -> Die { Die(Design { motif: :plain, legend }) }

test "a legend is centered on the top, and reads clockwise" {
  steel = lettered("I T -").steel
  expect steel.depth_at(vec2(0, -78)) > 0.25 and steel.depth_at(vec2(4, -86)) > 0.25
  expect steel.depth_at(vec2(4, -78)) == 0

  // The I reaches the baseline on the left, and the dash on the right doesn't.
  expect steel.depth_at(vec2(-38.5, -64.3)) > 0.25 and steel.depth_at(vec2(38.5, -64.3)) == 0
}

test "typed text is cut down to the letters that there are punches for" {
  expect border.legend_of("  Libertà 1792! ") == "LIBERT 1792"
  expect border.legend_of("x".repeat(50)) == "X".repeat(30)
}

test "lettering that has no punch makes the same steel as if it had been left out" {
  expect lettered("RÉPUBLIQUE D'HAÏTI").steel == lettered("RPUBLIQUE DHATI").steel
}

test "every letter that's accepted has a punch" {
  bare = lettered("").steel
  for letter in "ABCDEFGHIJKLMNOPQRSTUVWXYZ0123456789-.*".chars {
    expect lettered("{letter}").steel != bare
  }
}

test "the reverse lies mirrored behind the obverse" {
  die = lettered("L")
  (above, below) = (cell_depths(die.steel, :obverse), cell_depths(die.steel, :reverse))
  expect above != below
  for spot, depth in above {
    expect depth == below[grid.spot_at(grid.side - 1 - spot % grid.side, spot / grid.side)]
  }
}

test "relief deepens the motif, and leaves the border as it was" {
  var die = Die(Design { motif: :star, legend: "I" })
  letter = die.steel.depth_at(vec2(0, -78))
  die.recut(Design { ..die.design, relief: 160 })
  expect 0.79 < die.steel.depth_at(vec2(0, 0)) <= 0.8
  expect 780_000 < cell_depths(die.steel, :obverse)[grid.spot_at(96, 96)] <= 800_000
  expect die.steel.depth_at(vec2(0, -78)) == letter
}

test "each cell is as deep as the steel over it, to 2 nanometers" {
  set_time_limit(2m)
  var die = Die(Design { motif: each(Motif.all), legend: "LEFT * 19", relief: 180 })
  for k, tool in Tool.all {
    die.carve(Dab { tool, at: vec2(F32(k) * 31 - 95, F32(k) * 9) })
  }

  for face in Face.all { expect_depths(cell_depths(die.steel, face), die.steel, face) }
}
