import random
import shading { vec2 }
import test_tabs { css, wait }
import ./engraver { Tip }
import ./hammer { Swing }
import ./helpers {
  badges, faces, jobs_done, ledger, open_dark_workshop, refusal_words, tray_labels,
}
import ./order { Order }
import ./readout { Readout }
import ./settings { Settings }
import ./world { World }
import ./world_helpers { choose, choosing, do_job, first_visit, run_for }

test "a blow that's asked for during another follows it" {
  var world = World()
  world.obey(:strike)
  run_for(edit world, 1.0)
  world.obey(:strike)
  run_for(edit world, 2.0)
  expect world.bench.readout.blows == 2 and world.bench.shop.activity == :idle
  expect world.bench.readout == Readout.of(world.bench.shop.piece)
}

test "five quick strikes are five blows" {
  set_time_limit(2m)
  var world = first_visit()
  for _ in 0..5 {
    world.obey(:strike)
    run_for(edit world, 0.1)
  }

  run_for(edit world, 8.0)
  expect world.bench.readout.blows == 5
}

test "Strike, Heat and Strike within a second are all carried out" with test_tabs {
  set_time_limit(8m)
  tab = open_dark_workshop()
  for button in ["Strike", "Heat", "Strike"] {
    tab.click(button)
    wait(300ms)
  }

  expect badges(tab) == ["2 orders waiting"]
  wait(1s)
  expect badges(tab) == ["1 order waiting"]
  wait(4s)
  expect badges(tab) == []
  expect jobs_done(tab) == "2 blows, 1 heat"
  expect ledger(tab)[..2] == [126.0, 2.0]
  expect faces(tab) == "Obverse 45% filled, Reverse 42% filled"

  // The first of these lays a new blank, which mustn't cancel the others.
  tab.type("Obverse depth", "140")
  for button in ["Strike a new blank", "Heat", "Strike"] {
    tab.click(button)
    wait(300ms)
  }

  wait(5s)
  expect jobs_done(tab) == "2 blows, 1 heat"
  expect tray_labels(tab) == ["2.4 mm, 42%", "2.4 mm, 66%"]
}

test "a coin comes out the same whether its orders are given quickly or one at a time" {
  set_time_limit(4m)
  (seed, is_struck, is_recut) = (each(1, 2), each(false, true), each(false, true))
  var quick = World(), dice = random.new(seed + (if is_struck { 10 } else { 0 }))
  if is_struck { do_job(edit quick, :strike) }
  if is_recut { choose(edit quick, :relief(:reverse, 120)) }

  var slow = copy quick
  run_for(edit slow, 0.1)
  for k in 0..5 {
    order: Order = if k == seed - 1 or dice.below(4) == 0 { :heat } else { :strike }
    choice = choosing(quick, :swing(Swing.all[dice.below(3)]))
    slow.obey(choice)
    do_job(edit slow, order)
    quick.obey(choice)
    quick.obey(order)
    if k == seed + 1 {
      do_job(edit slow, :trim)
      quick.obey(:trim)
    }

    run_for(edit quick, F64(dice.below(3)) * 0.4)
  }

  run_for(edit quick, 15.0)
  expect quick.bench.readout == slow.bench.readout
  expect quick.bench.shop.piece == slow.bench.shop.piece
  expect quick.bench.shop.tray.tickets() == slow.bench.shop.tray.tickets()
}

test "buttons that are pressed between two frames count in the order of their pressing"
    with test_tabs {
  set_time_limit(8m)
  (quick, slow) = (open_dark_workshop(), open_dark_workshop())
  buttons = ["Strike", "Gold", "Heavy", "Strike", "Light", "Strike", "Firm"]
  for button in buttons { quick.click(button) }
  for button in buttons {
    slow.click(button)
    wait(if button == "Strike" { 1.5s } else { 50ms })
  }

  expect jobs_done(quick) == "2 blows, 0 heats"
  expect ledger(quick) == ledger(slow)
}

// A world in the middle of a heat, with a strike, another heat and a trim waiting.
fn busy() -> World {
  var world = World()
  world.obey(:press(Tip { face: :reverse, at: vec2(0, 0) }))
  world.obey(:let_go(0))
  for order in [Order.heat, :strike, :heat, :trim] { world.obey(order) }
  run_for(edit world, 0.2)
  world
}

test "what waits is cancelled by another blank, a change to a die, or the apprentice" {
  set_time_limit(2m)
  var world = busy()
  expect world.queue.waiting == [:strike(:firm), :heat, :trim]
  order = each(
    some(Order.new_blank),
    choosing(world, :alloy(:gold)),
    choosing(world, :tenths(10)),
    choosing(world, :motif(:obverse, :star)),
    choosing(world, :relief(:reverse, 30)),
    choosing(world, :legend(:reverse, "")),
    Order.press(Tip { face: :obverse, at: vec2(0, 0) }),
    Order.undo,
    Order.clear_cuts,
    none,
  )

  if order is some(given) { world.obey(given) } else { world.call_apprentice(true) }
  expect world.queue.waiting.is_empty()
}

test "nothing else cancels it" {
  set_time_limit(2m)
  var world = busy()
  world.obey(
    each(
      choosing(world, :swing(:heavy)),
      choosing(world, :lens(:bare)),
      choosing(world, :is_engraving(true)),
      choosing(world, :tool(:gouge)),
      Order.turn(1.0),
      Order.slice(0.3),
      Order.point(Tip { face: :obverse, at: vec2(0, 0) }),
      Order.press(Tip { face: :obverse, at: vec2(115, 115) }),  // This misses the die.
    )
  )
  expect world.queue.waiting == [:strike(:firm), :heat, :trim]
}

test "a strike that's given in the middle of a stroke isn't cancelled by the rest of it" {
  var world = World(Settings { is_engraving: true })
  world.obey(:heat)
  world.obey(:press(Tip { face: :obverse, at: vec2(0, 0) }))
  world.obey(:strike)
  world.obey(:point(Tip { face: :obverse, at: vec2(20, 0) }))
  expect world.queue.waiting == [:strike(:firm)]
}

test "eight orders wait, a ninth is refused, and a new blank cancels them" with test_tabs {
  set_time_limit(8m)
  tab = open_dark_workshop()
  tab.click("Heat")
  for _ in 0..8 { tab.click("Strike") }
  wait(50ms)
  expect badges(tab) == ["8 orders waiting"] and not tab.is_visible(refusal_words)

  tab.click("Strike")
  wait(50ms)
  expect badges(tab) == ["8 orders waiting"] and tab.is_visible(refusal_words)
  expect not tab.bounding_box(css(".toasts")).overlaps(tab.bounding_box(css(".bench > footer")))

  tab.click("New blank")
  wait(5s)
  expect badges(tab) == []
  expect jobs_done(tab) == "0 blows, 0 heats"
}

test "a refused order is never carried out, and the eight before it all are" {
  set_time_limit(2m)
  var world = World()
  world.obey(:heat)
  for _ in 0..8 { world.obey(:strike) }
  world.obey(each(Order.strike, :heat, :trim))
  run_for(edit world, 20.0)
  expect (world.bench.readout.blows, world.bench.readout.heats, world.bench.readout.weights.trimmed)
    == (8, 1, 0)
}
