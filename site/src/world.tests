import ./blank { Blank }
import ./grid

pub fn run_for(edit world: World, seconds: F64) {
  for _ in 0..(seconds * 60.0).to_int_clamped() { world.step() }
}

test "a blow that's asked for during another follows it" {
  var world = World()
  world.obey(:strike)
  run_for(edit world, 1.0)
  world.obey(:strike)
  run_for(edit world, 2.0)
  expect world.readout.blows == 2 and world.shop.job == :idle
  expect world.readout == Readout.of(world.shop.trial)
}

test "choosing another blank starts again at once, even in the middle of a blow" {
  var world = World()
  world.obey(:strike)
  run_for(edit world, 0.6)
  world.obey(:strike)
  world.obey(:set(Settings { blank: Blank { alloy: :gold, tenths: 10 } }))
  run_for(edit world, 1.0)
  expect (world.readout.blows, world.readout.field, world.readout.filled) == (0, 1_000_000, [0, 0])
}

test "a blank that hasn't been struck follows the dies" {
  var world = World(), settings = Settings {}
  settings.designs[0].motif = :plain
  world.obey(:set(settings))
  world.step()
  expect world.shop.trial.coin.cells[96 * 192 + 96].obverse == 0
}

// Lets the apprentice work until he has something to say about the result.
fn watch_lesson(edit world: World, number: Int) {
  for _ in 0..60 * 60 {
    if world.words() == lessons[number].outcome { return }
    world.step()
  }

  panic("the lesson didn't end")
}

// The percentage that's unfilled of a face's details between two radii, in cells.
fn unfilled_between(world: World, face: Face, inner: u8, outer: u8) -> Int {
  coin = world.shop.trial.coin
  var details = 0, unfilled = 0
  for spot, cell in coin.cells {
    if grid.is_within(spot, inner) or not grid.is_within(spot, outer) { continue }
    if cell.is_detail(face) { details += 1 }
    if cell.is_unfilled(face, coin.opening) { unfilled += 1 }
  }

  unfilled * 100 / details
}

test "each lesson turns out as the apprentice says, twice over" {
  set_time_limit(8m)
  var world = World.under_way()
  for _ in 0..2 {
    watch_lesson(edit world, 0)
    expect world.readout.filled == [100, 100]

    watch_lesson(edit world, 1)
    expect unfilled_between(world, :obverse, 58, 70) > 15
    expect unfilled_between(world, :obverse, 0, 55) < 5

    watch_lesson(edit world, 2)
    expect unfilled_between(world, :reverse, 0, 20) > 60
    starved_weight = world.readout.weights.blank

    watch_lesson(edit world, 3)
    expect world.readout.filled == [100, 100] and world.readout.weights.blank > 2 * starved_weight

    watch_lesson(edit world, 4)
    expect world.readout.filled == [100, 100] and world.shop.dies[1].dabs.size == 13
  }

  expect world.shop.tray.tickets().map(ticket => ticket.blank.tenths) == [30, 12, 9, 24]
}

test "the crown that a deep portrait starves does fill behind a shallow one" {
  set_time_limit(2m)
  var settings = lessons[2].settings
  settings.designs[0].relief = 50
  var world = World(settings)
  for _ in 0..3 {
    world.obey(:strike)
    run_for(edit world, 1.5)
  }

  expect unfilled_between(world, :reverse, 0, 20) == 0
}
