import shading { vec2 }
import ./die { Design }
import ./engraver { Tip }
import ./order { Order }
import ./settings { Settings }
import ./world { World }
import ./world_helpers { bare, choose, do_job, do_rounds, follow_advice, run_for, with_dies_at }

const half_struck = Readout { filled: [50, 50], field: 1_500_000, blows: 2, resistance: 3000 }

test "a swing that has stopped working is blamed on hardness first, then the swing, then the blank" {
  expect advise(half_struck, :firm) == :flowing
  stuck = Readout { ..half_struck, resistance: 9000 }
  expect advise(Readout { ..stuck, hardness: 180 }, :firm) == :hard
  expect advise(stuck, :firm) == :weak
  expect advise(stuck, :heavy) == :thin
}

test "a coin isn't finished until both faces are" {
  expect advise(Readout { ..half_struck, filled: [100, 99] }, :firm) == :flowing
  expect advise(Readout { ..half_struck, filled: [100, 100] }, :firm) == :full
}

test "dies that have reached their stop can't be driven further" {
  expect advise(Readout { ..half_struck, field: min_opening }, :heavy) == :thin
}

test "dies that the metal has stopped call for no more blows, heat or harder swings" {
  packed = Readout {
    ..half_struck,
    is_packed: true,
    hardness: each(100, 180),
    resistance: each(3000, 9000),
  }

  swing = each(Swing.all)
  expect advise(packed, swing) == :packed
  expect advise(Readout { ..packed, filled: [100, 100] }, swing) == :full
}

test "with the thickest blank and the shallowest dies, only the reason is given" {
  cornered = Leeway { can_swing_harder: true, can_be_thicker: false, can_be_shallower: false }
  expect Advice.thin.words(cornered) == "The blank is too thin to give any more."
  expect Advice.packed.words(cornered).ends_with("needs all the space between them.")
}

test "the advice follows a new blank or another swing at once, even if a blow comes next" {
  blank = Blank { alloy: :bronze, tenths: 8 }
  var world = World(Settings { designs: [bare, bare], blank, swing: :light })
  do_job(edit world, :strike)
  expect world.bench.advice == :weak
  choose(edit world, :swing(:heavy))
  expect world.bench.advice == :flowing
  world.obey(:new_blank)
  expect world.bench.advice == :fresh
  world.obey(:strike)
  run_for(edit world, 1.0)
  expect world.bench.advice == :fresh
}

test "doing what the advice says ends in a full coin, or in advice to change the blank or the dies" (
  blank: Blank,
  swing: Swing,
  above: Design,
  below: Design,
) {
  set_time_limit(8m)
  var world = World(Settings { designs: [above, below], blank, swing }), steps = 0
  while follow_advice(edit world) {
    steps += 1
    expect steps < 100
  }

  expect world.bench.readout.filled == [100, 100] or world.bench.advice is :thin | :packed

  // A blank that's too thin to give any more doesn't, to the 0.01 mm that Field shows.
  if world.bench.advice == :thin {
    field = world.bench.readout.field
    choose(edit world, :swing(:heavy))
    for order in [Order.heat, :strike] { do_job(edit world, order) }
    expect field - world.bench.readout.field < 10_000
  }
}

test "a thin blank that more heats and blows would fill isn't given up on" {
  set_time_limit(2m)
  shallow = Settings {}.designs.map(design => Design { ..design, relief: 40 })
  (designs, tenths) = each(([bare, bare], 8), ([shallow[0], shallow[1]], 13))
  var world = World(Settings { designs, blank: Blank { alloy: :bronze, tenths } })
  while follow_advice(edit world) {}
  expect world.bench.readout.filled == [100, 100]
}

test "the advice says what to do next while one face starves the other" {
  var world = World.under_way()
  world.call_apprentice(false)
  expect world.bench.advice == :starved
  world.step()
  expect world.bench.advice == :starved
  expect follow_advice(edit world)
}

test "a coin that can go no further is sent for a thicker blank or shallower dies, if there are any" {
  set_time_limit(4m)
  (blank, relief, rounds, is_told_thicker, is_told_shallower) = each(
    (Blank { alloy: :gold, tenths: 8 }, 30, 4, true, false),
    (Blank { alloy: :bronze, tenths: 8 }, 30, 8, true, false),
    (Blank { alloy: :gold, tenths: 16 }, 180, 4, true, true),
    (Blank { alloy: :gold, tenths: 32 }, 180, 5, false, true),
  )

  var world = with_dies_at(relief, blank)
  do_rounds(edit world, rounds)
  expect world.words().contains("thicker") == is_told_thicker
  expect world.words().contains("shallower") == is_told_shallower
}

test "the advice stops asking for a harder swing as soon as the hardest is chosen" {
  var world = World(Settings {
    designs: [bare, bare],
    blank: Blank { alloy: :bronze, tenths: 8 },
    swing: :light,
  })

  do_job(edit world, :strike)
  world.obey(:strike)
  world.step()
  expect world.words().ends_with("Swing harder.")
  choose(edit world, :swing(:heavy))
  expect world.words() == "The metal is soft, but it's too thin to give way to this swing."
}

test "dies at their least depth can be made shallower only if they have hand cuts" {
  set_time_limit(4m)
  (at, is_cut) = each((vec2(20, 20), true), (vec2(115, 115), false))
  var world = with_dies_at(30, Blank { alloy: :gold, tenths: 8 })
  world.obey(:press(Tip { face: :reverse, at }))
  world.obey(:let_go(0))
  do_rounds(edit world, 4)
  expect world.words().ends_with(
    if is_cut { "Try shallower dies, or a thicker blank." } else { "Try a thicker blank." }
  )
}
