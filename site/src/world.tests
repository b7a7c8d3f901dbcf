import random
import shading { vec2 }
import ./audit
import ./blank { Alloy, Blank }
import ./carving { Tool }
import ./cell { Face }
import ./engraver { Tip }
import ./hammer { Swing }
import ./motifs { Motif }
import ./world_helpers { choose, do_rounds, run_for, watch_lesson }

test "striking by a key while a tool is held lifts the tool" {
  var world = World(Settings { is_engraving: true, tool: :gouge })
  world.obey(:press(Tip { face: :obverse, at: vec2(0, 0) }))
  world.obey(:strike)
  run_for(edit world, 2.0)
  expect world.bench.readout.blows == 1 and world.bench.shop.dies[0].dabs.size == 1
}

test "a coin that's being turned is let go when the dies come forward" {
  var world = World()
  world.obey(:turn(3.0))
  choose(edit world, :is_engraving(true))
  run_for(edit world, 10.0)
  expect world.viewpoint.turntable.showing(:obverse).0 == :obverse
}

fn random_order(edit dice: random.Rng, take settings: Settings) -> Order {
  face = Face.all[dice.below(2)]
  tip = Tip { face, at: vec2(F32(dice.below(300) - 150), F32(dice.below(300) - 150)) }
  match dice.below(22) {
    0..=4 => return :strike
    5 => return :heat
    6 => return :press(tip)
    7 => return :point(tip)
    8 => return :let_go(0)
    9 => return :undo
    10 => return :clear_cuts
    11 => return :new_blank
    12 => settings.blank = Blank { alloy: Alloy.all[dice.below(3)], tenths: 8 + dice.below(25) }
    13 => settings.designs[Int(face)].relief = 30 + dice.below(151)
    14 => settings.designs[Int(face)].motif = Motif.all[dice.below(Motif.all.size)]
    15 => settings.swing = Swing.all[dice.below(3)]
    16 => settings.designs[Int(face)].legend = "A*".repeat(dice.below(20))
    17 => settings.is_engraving = false
    18..=20 => return :trim
    else => (settings.is_engraving, settings.tool) = (true, Tool.all[dice.below(Tool.all.size)])
  }

  :set(settings)
}

// Gives an order, or else lets a tick pass.
fn audited(edit world: World, order: Order? = none) {
  before = copy world.bench.shop
  is_trim_next = match order {
    none => world.queue.waiting.first() == :trim
    some(:strike | :heat | :trim) if not world.queue.waiting.is_empty() =>
      world.queue.waiting[0] == :trim
    some(given) => given == :trim
  }

  if order is some(given) { world.obey(given) } else { world.step() }
  audit.expect_changes_noted(before, world.bench.shop)
  is_bench_free = before.activity == :idle and not world.engraver.is_cutting()
  audit.expect_coin_kept(before, world.bench.shop, is_trim_next and is_bench_free)
  weights = world.bench.readout.weights
  expect weights.coin + weights.rim + weights.trimmed == weights.blank
  expect weights.rim >= 0 and weights.trimmed >= 0
  if world.bench.shop.piece.blows == 0 {
    expect world.bench.readout.filled == [0, 0] and world.bench.advice == :fresh
  }
}

test "whatever a visitor does, and whenever, the coin, the dies and the figures agree" {
  set_time_limit(8m)
  var dice = random.new(each(1, 2, 3)), world = World(), struck_coins_read = 0
  var trimmed_coins_read = 0
  for _ in 0..100 {
    // Most orders lead to a new blank, so he sometimes works at one coin for a while.
    if dice.below(12) == 0 { do_rounds(edit world, 1) }
    if dice.below(12) == 0 {
      world.call_apprentice(true)
    } else {
      order = random_order(edit dice, world.bench.settings)
      audited(edit world, order)
    }

    // An audit costs more than a tick, so only some ticks get one.
    for tick in 0..dice.below(70) {
      if tick % 7 == 0 { audited(edit world) } else { world.step() }
    }

    audit.expect_dies_fit(world)
    if world.bench.shop.activity == :idle or world.bench.shop.tick % 6 == 0 {
      audit.expect_figures_fit(world)
      if world.bench.readout.blows > 0 { struck_coins_read += 1 }
      if world.bench.readout.weights.trimmed > 0 { trimmed_coins_read += 1 }
    }
  }

  expect struck_coins_read >= 10 and trimmed_coins_read >= 1

  // However he has left the bench, the apprentice can strike his first coin there.
  world.call_apprentice(true)
  watch_lesson(edit world, 0)
  expect world.bench.readout.filled == [100, 100]
    and world.bench.shop.dies.all(die => die.dabs.is_empty())
}
