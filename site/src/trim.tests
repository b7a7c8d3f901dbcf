// Trimming, as the world carries it out.
import math { tau }
import shading { direction }
import ./audit
import ./blank { Blank }
import ./cell { Face }
import ./engraver { Tip }
import ./order { Order }
import ./world { World }
import ./world_helpers {
  choose, do_job, do_rounds, first_visit, follow_advice, run_for, with_dies_at,
}

fn marks(world: World, face: Face) -> List<Bool> {
  coin = world.shop.trial.coin
  coin.cells.map(cell => cell.is_unfilled(face, coin.opening))
}

// Trims an idle bench's coin, and checks all that has to stay as it was.
fn trim(edit world: World) {
  before = copy world
  world.obey(:trim)
  audit.expect_trimmed(before.shop.trial, world.shop.trial)
  audit.expect_changes_noted(before.shop, world.shop)
  audit.expect_figures_fit(world)
  (was, now) = (before.readout, world.readout)
  expect (now.weights.coin, now.field, now.filled) == (was.weights.coin, was.field, was.filled)
  for face in Face.all { expect marks(world, face) == marks(before, face) }
}

test "deep dies that have stalled fill their coin, if it's trimmed whenever they do" {
  set_time_limit(4m)
  var world = with_dies_at(180, Blank { tenths: 32 }), trims = 0
  loop {
    while follow_advice(edit world) {}
    if world.readout.filled == [100, 100] { break }
    expect world.words().starts_with("The dies can close no further")
    expect world.readout.weights.rim > 100 and trims < 5

    trim(edit world)
    trims += 1
    expect world.readout.weights.rim == 0
    expect not world.words().starts_with("The dies can close no further")
  }

  expect trims > 0
}

test "a coin can be struck and trimmed until the dies reach their stop, and after that" {
  set_time_limit(4m)
  var world = with_dies_at(30, Blank { alloy: :gold, tenths: 32 })
  for _ in 0..12 {
    do_rounds(edit world, 1)
    trim(edit world)
  }

  expect world.readout.field == 400_000 and world.readout.weights.rim == 0
}

test "a detail that was cut by hand on the design's very edge stays filled" {
  set_time_limit(4m)
  var world = with_dies_at(30, Blank { alloy: :gold, tenths: 32 })
  face = each(Face.all)
  choose(edit world, :tool(:stars))
  for k in 0..24 {
    world.obey(:press(Tip { face, at: direction(F32(k) * tau / 24 + 0.05) * 100 }))
    world.obey(:let_go(0))
  }

  do_rounds(edit world, 2)
  expect world.readout.filled == [100, 100]
  trim(edit world)
  expect 0 < world.readout.weights.rim < 20 and world.readout.weights.trimmed > 200

  once = copy world.shop.trial
  trim(edit world)
  expect world.shop.trial == once
}

test "a trim waits for a blow, and an order that comes after it waits for the trim" {
  var world = first_visit()
  for order in [Order.strike, :strike, :trim, :strike] { world.obey(order) }
  while world.waiting.first() != :trim or world.shop.job != :idle { world.step() }
  rim = world.readout.weights.rim
  expect rim > 0 and world.readout.weights.trimmed == 0

  run_for(edit world, 2.0)
  expect world.readout.blows == 3
  expect world.readout.weights.trimmed == rim and world.readout.weights.rim > 0
}

// The figure comes from the program as it was before it could trim.
test "a coin that's never trimmed comes out as it always did, to the nanometer" {
  var world = first_visit(), digest = 0
  choose(edit world, :swing(:heavy))
  do_rounds(edit world, 2)
  do_job(edit world, :strike)
  for cell in world.shop.trial.coin.cells {
    digest = (digest * 31 + cell.metal * 7 + cell.work) % 1_000_000_007
  }

  expect (digest, world.shop.trial.coin.packed_opening) == (79_794_071, 1_418_673)
}
