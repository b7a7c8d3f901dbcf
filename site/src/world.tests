import ./blank { Blank }

pub fn run_for(edit world: World, seconds: F64) {
  for _ in 0..(seconds * 60.0).to_int_clamped() { world.step() }
}

test "a blow that's asked for during another follows it" {
  var world = World()
  world.obey(:strike)
  run_for(edit world, 1.0)
  world.obey(:strike)
  run_for(edit world, 2.0)
  expect world.readout.blows == 2 and world.shop.job == :idle
  expect world.readout == Readout.of(world.shop.trial)
}

test "choosing another blank starts again at once, even in the middle of a blow" {
  var world = World()
  world.obey(:strike)
  run_for(edit world, 0.6)
  world.obey(:strike)
  world.adjust(Settings { blank: Blank { alloy: :gold, tenths: 10 } })
  run_for(edit world, 1.0)
  expect (world.readout.blows, world.readout.field, world.readout.filled) == (0, 1_000_000, [0, 0])
}

test "a blank that hasn't been struck follows the dies" {
  var world = World(), settings = Settings {}
  settings.designs[0].motif = :plain
  world.adjust(settings)
  world.step()
  expect world.shop.trial.coin.cells[96 * 192 + 96].obverse == 0
}
