import ./blank { Blank }
import ./hammer { Swing }

test "during a blow the flow points into a hollow, and out toward the rim" {
  hollow = List.filled_by(
    grid.cell_count,
    spot => cell.Depth(if grid.is_within(spot, 30) { 600_000 } else { 0 }),
  )
  var coin = Blank {}.place(hollow, List.filled(grid.cell_count, 0), 1)
  for tick in 0..20 { Swing.firm.drive(edit coin, tick) }

  expect texel_at(coin.cells, 96 + 32, 96, coin.opening).r < -0.1
  expect texel_at(coin.cells, 96 + 72, 96, coin.opening).r > 0.1
  expect texel_at(coin.cells, 96, 96 - 32, coin.opening).g > 0.1
  expect texel_at(coin.cells, 2, 2, coin.opening) == transparent
}

test "what flows to the right on the obverse flows to the left on the reverse" {
  texel = rgba(0.5, 0.25, 0, 0)
  expect Stress.of(texel, :obverse).flow == vec2(0.5, 0.25)
  expect Stress.of(texel, :reverse).flow == vec2(-0.5, 0.25)
}
