import random
import shading { vec2 }
import ./audit
import ./blank { Alloy }
import ./carving { Tool }
import ./die { Design }
import ./engraver { Tip }
import ./hammer { Swing }
import ./motifs { Motif }
import ./world_helpers {
  bare, choose, do_job, do_rounds, field_of, follow_advice, run_for, watch_lesson, with_dies_at,
}

test "a blow that's asked for during another follows it" {
  var world = World()
  world.obey(:strike)
  run_for(edit world, 1.0)
  world.obey(:strike)
  run_for(edit world, 2.0)
  expect world.readout.blows == 2 and world.shop.activity == :idle
  expect world.readout == Readout.of(world.shop.piece)
}

test "choosing another blank starts again at once, even in the middle of a blow" {
  var world = World()
  world.obey(:strike)
  run_for(edit world, 0.6)
  world.obey(:strike)
  world.obey(:set(Settings { blank: Blank { alloy: :gold, tenths: 10 } }))
  run_for(edit world, 1.0)
  expect (world.readout.blows, world.readout.field, world.readout.filled) == (0, 1_000_000, [0, 0])
}

test "a blank that hasn't been struck follows the dies" {
  var world = World()
  choose(edit world, :motif(:obverse, :plain))
  world.step()
  expect world.shop.piece.coin.cells[96 * 192 + 96].obverse == 0
}

test "a half-struck coin can still be struck after a slip of the graver is undone" {
  set_time_limit(2m)
  var world = World.under_way()
  choose(edit world, :is_engraving(true))
  world.obey(:press(Tip { face: :reverse, at: vec2(50, 20) }))
  world.obey(:let_go(0))
  world.obey(:undo)
  choose(edit world, :is_engraving(false))
  expect world.words().ends_with("Strike again.")
  do_job(edit world, :strike)
  expect world.readout.blows == 4
}

test "a change that leaves the steel as it was doesn't cost a blank" {
  set_time_limit(2m)
  var world = World(Settings { designs: [bare, bare], is_engraving: true })
  do_job(edit world, :strike)
  world.obey(
    each(
      Order.press(Tip { face: :obverse, at: vec2(115, 115) }),  // This misses the die.
      :set(Settings { designs: [Design { ..bare, legend: "!" }, bare] }),
      :set(Settings { designs: [bare, Design { ..bare, relief: 180 }] }),
    )
  )
  do_job(edit world, :strike)
  expect world.readout.blows == 2
}

test "a blow on changed dies shows nothing of the last coin, even for a tick" {
  set_time_limit(2m)
  var world = World(Settings { designs: [bare, bare], swing: :heavy })
  do_rounds(edit world, 1)
  expect world.words().starts_with("Every detail has filled")

  world.obey(:set(Settings { swing: :heavy }))
  world.obey(:strike)
  world.step()
  expect (world.readout.blows, world.readout.field, world.readout.filled) == (0, 2_400_000, [0, 0])
  while world.shop.activity != :idle {
    expect world.words().starts_with("Blue marks each detail")
    world.step()
  }
}

test "the advice follows a new blank or another swing at once, even if a blow comes next" {
  blank = Blank { alloy: :bronze, tenths: 8 }
  var world = World(Settings { designs: [bare, bare], blank, swing: :light })
  do_job(edit world, :strike)
  expect world.advice == :weak
  choose(edit world, :swing(:heavy))
  expect world.advice == :flowing
  world.obey(:new_blank)
  expect world.advice == :fresh
  world.obey(:strike)
  run_for(edit world, 1.0)
  expect world.advice == :fresh
}

test "striking by a key while a tool is held lifts the tool" {
  var world = World(Settings { is_engraving: true, tool: :gouge })
  world.obey(:press(Tip { face: :obverse, at: vec2(0, 0) }))
  world.obey(:strike)
  run_for(edit world, 2.0)
  expect world.readout.blows == 1 and world.shop.dies[0].dabs.size == 1
}

test "a coin that's being turned is let go when the dies come forward" {
  var world = World()
  world.obey(:turn(3.0))
  choose(edit world, :is_engraving(true))
  run_for(edit world, 10.0)
  expect world.turntable.showing(:obverse).0 == :obverse
}

fn random_order(edit dice: random.Rng, take settings: Settings) -> Order {
  face = Face.all[dice.below(2)]
  tip = Tip { face, at: vec2(F32(dice.below(300) - 150), F32(dice.below(300) - 150)) }
  match dice.below(22) {
    0..=4 => return :strike
    5 => return :heat
    6 => return :press(tip)
    7 => return :point(tip)
    8 => return :let_go(0)
    9 => return :undo
    10 => return :clear_cuts
    11 => return :new_blank
    12 => settings.blank = Blank { alloy: Alloy.all[dice.below(3)], tenths: 8 + dice.below(25) }
    13 => settings.designs[Int(face)].relief = 30 + dice.below(151)
    14 => settings.designs[Int(face)].motif = Motif.all[dice.below(Motif.all.size)]
    15 => settings.swing = Swing.all[dice.below(3)]
    16 => settings.designs[Int(face)].legend = "A*".repeat(dice.below(20))
    17 => settings.is_engraving = false
    18..=20 => return :trim
    else => (settings.is_engraving, settings.tool) = (true, Tool.all[dice.below(Tool.all.size)])
  }

  :set(settings)
}

// Gives an order, or else lets a tick pass.
fn audited(edit world: World, order: Order? = none) {
  before = copy world.shop
  is_trim_next = match order {
    none => world.queue.waiting.first() == :trim
    some(:strike | :heat | :trim) if not world.queue.waiting.is_empty() =>
      world.queue.waiting[0] == :trim
    some(given) => given == :trim
  }

  if order is some(given) { world.obey(given) } else { world.step() }
  audit.expect_changes_noted(before, world.shop)
  is_bench_free = before.activity == :idle and not world.engraver.is_cutting()
  audit.expect_coin_kept(before, world.shop, is_trim_next and is_bench_free)
  weights = world.readout.weights
  expect weights.coin + weights.rim + weights.trimmed == weights.blank
  expect weights.rim >= 0 and weights.trimmed >= 0
  if world.shop.piece.blows == 0 {
    expect world.readout.filled == [0, 0] and world.advice == :fresh
  }
}

test "whatever a visitor does, and whenever, the coin, the dies and the figures agree" {
  set_time_limit(8m)
  var dice = random.new(each(1, 2, 3)), world = World(), struck_coins_read = 0
  var trimmed_coins_read = 0
  for _ in 0..100 {
    // Most orders lead to a new blank, so he sometimes works at one coin for a while.
    if dice.below(12) == 0 { do_rounds(edit world, 1) }
    if dice.below(12) == 0 {
      world.call_apprentice(true)
    } else {
      order = random_order(edit dice, world.settings)
      audited(edit world, order)
    }

    // An audit costs more than a tick, so only some ticks get one.
    for tick in 0..dice.below(70) {
      if tick % 7 == 0 { audited(edit world) } else { world.step() }
    }

    audit.expect_dies_fit(world)
    if world.shop.activity == :idle or world.shop.tick % 6 == 0 {
      audit.expect_figures_fit(world)
      if world.readout.blows > 0 { struck_coins_read += 1 }
      if world.readout.weights.trimmed > 0 { trimmed_coins_read += 1 }
    }
  }

  expect struck_coins_read >= 10 and trimmed_coins_read >= 1

  // However he has left the bench, the apprentice can strike his first coin there.
  world.call_apprentice(true)
  watch_lesson(edit world, 0)
  expect world.readout.filled == [100, 100] and world.shop.dies.all(die => die.dabs.is_empty())
}

// A newly opened page, on which a visitor has chosen a gold blank.
fn with_gold(tenths: blank.Tenths = 24) -> World {
  var world = World.under_way()
  world.obey(:set(Settings { ..world.settings, blank: Blank { alloy: :gold, tenths } }))
  world
}

test "34.20 g of gold stops the dies at 1.42 mm, however long it's struck and heated" {
  set_time_limit(2m)
  var world = with_gold()
  do_rounds(edit world, 4)
  for _ in 0..6 { do_job(edit world, :strike) }
  expect field_of(world) == "1.42" and world.readout.filled == [100, 100]
  expect world.readout.weights.coin + world.readout.weights.rim == 3420

  stop = world.readout.field
  do_rounds(edit world, 2)
  expect world.readout.field == stop
}

test "a thicker blank stops the dies sooner" {
  set_time_limit(2m)
  var world = with_gold(tenths: 32)
  do_rounds(edit world, 8)
  expect field_of(world) is "1.94" | "1.95"
}

test "a blank that leaves them space still lets the dies reach their stop" {
  set_time_limit(2m)
  var world = with_gold(tenths: 8)
  do_rounds(edit world, 3)
  expect (world.readout.field, world.advice) == (400_000, :thin)
}

// In cubic millimeters.
fn engraved_volume(world: World) -> F64 {
  var depths = 0.0
  for depth in world.shop.dies[1].steel.depths { depths += F64(depth) }
  depths * (0.2 / 3.0).powi(2)
}

test "a hollow that's scooped by hand lets the dies close further, by what it holds" {
  set_time_limit(2m)
  var plain = with_gold(), scooped = with_gold()
  choose(edit scooped, :is_engraving(true))
  choose(edit scooped, :tool(:gouge))
  scooped.obey(:press(Tip { face: :reverse, at: vec2(-55, -30) }))
  for k in 0..8 {
    scooped.obey(:point(Tip {
      face: :reverse,
      at: vec2(-55 + F32(k), if k % 2 == 0 { 30 } else { -30 }),
    }))
  }

  scooped.obey(:let_go(0))
  hollow = engraved_volume(scooped) - engraved_volume(plain)
  expect hollow > 15.0

  // The changed die gets a new blank, so the other coin needs one for their outlines to match.
  scooped.step()
  plain.obey(:new_blank)
  do_rounds(edit plain, 6)
  do_rounds(edit scooped, 6)
  expect (F64(plain.readout.field - scooped.readout.field) / 1e6 - hollow / 1111.0).abs() < 0.0001
}

test "doing what the advice says ends in a full coin, or in advice to change the blank or the dies" (
  blank: Blank,
  swing: Swing,
  above: Design,
  below: Design,
) {
  set_time_limit(8m)
  var world = World(Settings { designs: [above, below], blank, swing }), steps = 0
  while follow_advice(edit world) {
    steps += 1
    expect steps < 100
  }

  expect world.readout.filled == [100, 100] or world.advice is :thin | :packed

  // A blank that's too thin to give any more doesn't, to the 0.01 mm that Field shows.
  if world.advice == :thin {
    field = world.readout.field
    choose(edit world, :swing(:heavy))
    for order in [Order.heat, :strike] { do_job(edit world, order) }
    expect field - world.readout.field < 10_000
  }
}

test "a thin blank that more heats and blows would fill isn't given up on" {
  set_time_limit(2m)
  shallow = Settings {}.designs.map(design => Design { ..design, relief: 40 })
  (designs, tenths) = each(([bare, bare], 8), ([shallow[0], shallow[1]], 13))
  var world = World(Settings { designs, blank: Blank { alloy: :bronze, tenths } })
  while follow_advice(edit world) {}
  expect world.readout.filled == [100, 100]
}

test "the advice says what to do next while one face starves the other" {
  var world = World.under_way()
  world.call_apprentice(false)
  expect world.advice == :starved
  world.step()
  expect world.advice == :starved
  expect follow_advice(edit world)
}

test "a coin that can go no further is sent for a thicker blank or shallower dies, if there are any" {
  set_time_limit(4m)
  (blank, relief, rounds, is_told_thicker, is_told_shallower) = each(
    (Blank { alloy: :gold, tenths: 8 }, 30, 4, true, false),
    (Blank { alloy: :bronze, tenths: 8 }, 30, 8, true, false),
    (Blank { alloy: :gold, tenths: 16 }, 180, 4, true, true),
    (Blank { alloy: :gold, tenths: 32 }, 180, 5, false, true),
  )

  var world = with_dies_at(relief, blank)
  do_rounds(edit world, rounds)
  expect world.words().contains("thicker") == is_told_thicker
  expect world.words().contains("shallower") == is_told_shallower
}

test "the advice stops asking for a harder swing as soon as the hardest is chosen" {
  var world = World(Settings {
    designs: [bare, bare],
    blank: Blank { alloy: :bronze, tenths: 8 },
    swing: :light,
  })

  do_job(edit world, :strike)
  world.obey(:strike)
  world.step()
  expect world.words().ends_with("Swing harder.")
  choose(edit world, :swing(:heavy))
  expect world.words() == "The metal is soft, but it's too thin to give way to this swing."
}

test "dies at their least depth can be made shallower only if they have hand cuts" {
  set_time_limit(4m)
  (at, is_cut) = each((vec2(20, 20), true), (vec2(115, 115), false))
  var world = with_dies_at(30, Blank { alloy: :gold, tenths: 8 })
  world.obey(:press(Tip { face: :reverse, at }))
  world.obey(:let_go(0))
  do_rounds(edit world, 4)
  expect world.words().ends_with(
    if is_cut { "Try shallower dies, or a thicker blank." } else { "Try a thicker blank." }
  )
}
