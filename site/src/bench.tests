import shading { vec2 }
import ./die { Design }
import ./engraver { Tip }
import ./order { Order }
import ./world { World }
import ./world_helpers { bare, choose, do_job, do_rounds, field_of, run_for }

test "recutting a die leaves the coin alone, and the next blow falls on a new blank" {
  star = Design { motif: :star, legend: "STAR" }
  var bench = Bench(Settings { designs: [star, bare], blank: Blank {} })
  bench.begin(:strike(:firm))
  while not bench.is_idle() { bench.step() }
  before = copy bench.shop.piece
  bench.adjust(Settings { ..bench.settings, designs: [star, star] })
  expect bench.shop.piece == before

  bench.begin(:strike(:firm))
  expect (bench.shop.piece.number, bench.shop.piece.blows) == (2, 0)
  expect bench.shop.piece.coin.tally(:reverse).details > before.coin.tally(:reverse).details
}

test "choosing another blank starts again at once, even in the middle of a blow" {
  var world = World()
  world.obey(:strike)
  run_for(edit world, 0.6)
  world.obey(:strike)
  world.obey(:set(Settings { blank: Blank { alloy: :gold, tenths: 10 } }))
  run_for(edit world, 1.0)
  expect (world.bench.readout.blows, world.bench.readout.field, world.bench.readout.filled)
    == (0, 1_000_000, [0, 0])
}

test "a blank that hasn't been struck follows the dies" {
  var world = World()
  choose(edit world, :motif(:obverse, :plain))
  world.step()
  expect world.bench.shop.piece.coin.cells[96 * 192 + 96].obverse == 0
}

test "a half-struck coin can still be struck after a slip of the graver is undone" {
  set_time_limit(2m)
  var world = World.under_way()
  choose(edit world, :is_engraving(true))
  world.obey(:press(Tip { face: :reverse, at: vec2(50, 20) }))
  world.obey(:let_go(0))
  world.obey(:undo)
  choose(edit world, :is_engraving(false))
  expect world.words().ends_with("Strike again.")
  do_job(edit world, :strike)
  expect world.bench.readout.blows == 4
}

test "a change that leaves the steel as it was doesn't cost a blank" {
  set_time_limit(2m)
  var world = World(Settings { designs: [bare, bare], is_engraving: true })
  do_job(edit world, :strike)
  world.obey(
    each(
      Order.press(Tip { face: :obverse, at: vec2(115, 115) }),  // This misses the die.
      :set(Settings { designs: [Design { ..bare, legend: "!" }, bare] }),
      :set(Settings { designs: [bare, Design { ..bare, relief: 180 }] }),
    )
  )
  do_job(edit world, :strike)
  expect world.bench.readout.blows == 2
}

test "a blow on changed dies shows nothing of the last coin, even for a tick" {
  set_time_limit(2m)
  var world = World(Settings { designs: [bare, bare], swing: :heavy })
  do_rounds(edit world, 1)
  expect world.words().starts_with("Every detail has filled")

  world.obey(:set(Settings { swing: :heavy }))
  world.obey(:strike)
  world.step()
  expect (world.bench.readout.blows, world.bench.readout.field, world.bench.readout.filled)
    == (0, 2_400_000, [0, 0])
  while world.bench.shop.activity != :idle {
    expect world.words().starts_with("Blue marks each detail")
    world.step()
  }
}

// A newly opened page, on which a visitor has chosen a gold blank.
fn with_gold(tenths: blank.Tenths = 24) -> World {
  var world = World.under_way()
  world.obey(:set(Settings { ..world.bench.settings, blank: Blank { alloy: :gold, tenths } }))
  world
}

test "34.20 g of gold stops the dies at 1.42 mm, however long it's struck and heated" {
  set_time_limit(2m)
  var world = with_gold()
  do_rounds(edit world, 4)
  for _ in 0..6 { do_job(edit world, :strike) }
  expect field_of(world) == "1.42" and world.bench.readout.filled == [100, 100]
  expect world.bench.readout.weights.coin + world.bench.readout.weights.rim == 3420

  stop = world.bench.readout.field
  do_rounds(edit world, 2)
  expect world.bench.readout.field == stop
}

test "a thicker blank stops the dies sooner" {
  set_time_limit(2m)
  var world = with_gold(tenths: 32)
  do_rounds(edit world, 8)
  expect field_of(world) is "1.94" | "1.95"
}

test "a blank that leaves them space still lets the dies reach their stop" {
  set_time_limit(2m)
  var world = with_gold(tenths: 8)
  do_rounds(edit world, 3)
  expect (world.bench.readout.field, world.bench.advice) == (400_000, :thin)
}

// In cubic millimeters.
fn engraved_volume(world: World) -> F64 {
  var depths = 0.0
  for depth in world.bench.shop.dies[1].steel.depths { depths += F64(depth) }
  depths * (0.2 / 3.0).powi(2)
}

test "a hollow that's scooped by hand lets the dies close further, by what it holds" {
  set_time_limit(2m)
  var plain = with_gold(), scooped = with_gold()
  choose(edit scooped, :is_engraving(true))
  choose(edit scooped, :tool(:gouge))
  scooped.obey(:press(Tip { face: :reverse, at: vec2(-55, -30) }))
  for k in 0..8 {
    scooped.obey(:point(Tip {
      face: :reverse,
      at: vec2(-55 + F32(k), if k % 2 == 0 { 30 } else { -30 }),
    }))
  }

  scooped.obey(:let_go(0))
  hollow = engraved_volume(scooped) - engraved_volume(plain)
  expect hollow > 15.0

  // The changed die gets a new blank, so the other coin needs one for their outlines to match.
  scooped.step()
  plain.obey(:new_blank)
  do_rounds(edit plain, 6)
  do_rounds(edit scooped, 6)
  expect (
    F64(plain.bench.readout.field - scooped.bench.readout.field) / 1e6 - hollow / 1111.0
  ).abs() < 0.0001
}
