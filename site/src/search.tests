// Find a blank and Strike this, as the world carries them out.
import random
import shading { vec2 }
import ./blank { Alloy, Blank }
import ./engraver { Tip }
import ./hammer { Swing }
import ./order { Order }
import ./trials { Outcome, try_blank }
import ./world { World }
import ./world_helpers {
  choose, choosing, do_job, first_visit, made_up_outcome, made_up_row, run_for,
}

// A first visit, on which trials are running and have given one row.
fn searching() -> World {
  var world = first_visit()
  world.find_blank()
  world.add_row(world.search.number, made_up_row(32, true))
  world
}

test "other steel or another metal stops the trials, and the sheet is good once both are back" {
  set_time_limit(2m)
  var world = searching()
  world.obey(
    each(
      choosing(world, :relief(:obverse, 140)),
      choosing(world, :motif(:reverse, :ship)),
      choosing(world, :legend(:reverse, "")),
      :press(Tip { face: :reverse, at: vec2(0, 0) }),
    )
  )
  expect not world.is_sheet_current() and not world.search.is_running()

  choose(edit world, :alloy(:gold))
  world.obey(:undo)
  expect not world.is_sheet_current()
  choose(edit world, :alloy(:silver))
  expect world.is_sheet_current()

  world.add_row(world.search.number, made_up_row(19, true))
  expect world.search.sheet?.finding == :stopped
    and world.search.sheet?.rows == [made_up_row(32, true)]
}

test "nothing else stops them, even a change to a die that leaves its steel as it was" {
  set_time_limit(2m)
  var world = searching()
  do_job(
    edit world,
    each(
      choosing(world, :tenths(8)),
      choosing(world, :swing(:light)),
      choosing(world, :lens(:bare)),
      choosing(world, :is_engraving(true)),
      choosing(world, :legend(:obverse, "Liberty and plenty!")),
      :strike,
      :new_blank,
    ),
  )
  world.find_blank()
  expect world.is_sheet_current() and world.search.sheet?.finding == :trying(19)
}

test "a gouge that goes on digging after Find a blank stops the trials" {
  var world = first_visit()
  choose(edit world, :is_engraving(true))
  choose(edit world, :tool(:gouge))
  world.obey(:press(Tip { face: :reverse, at: vec2(0, 0) }))
  world.find_blank()
  expect world.is_sheet_current()
  run_for(edit world, 0.1)
  expect not world.is_sheet_current() and not world.search.is_running()
}

test "the apprentice stops them when he changes the metal, and not before" {
  var world = first_visit()
  alloy = each(Alloy.silver, :gold)
  choose(edit world, :alloy(alloy))
  world.find_blank()
  world.call_apprentice(true)
  expect world.search.is_running()
  world.step()
  expect world.is_sheet_current() == (alloy == :silver)
  expect world.search.is_running() == (alloy == :silver)
}

test "a late row of one sheet is never written on the next" {
  var world = first_visit()
  world.find_blank()
  earlier = world.search.number
  choose(edit world, :alloy(:gold))
  world.find_blank()
  world.add_row(earlier, made_up_row(32, true))
  expect world.search.sheet == Sheet(:gold)
}

// A first visit, whose sheet has a true row for 3.2 mm of gold. One die has a cut that was made by
// hand.
fn with_true_row(seed: u16) -> (World, Outcome) {
  var world = first_visit()
  choose(edit world, :alloy(:gold))
  world.obey(:press(Tip { face: :obverse, at: vec2(40, 0) }))
  world.obey(:let_go(0))
  world.find_blank()
  worst = try_blank(Blank { alloy: :gold, tenths: 32 }, world.search.steel, seed)
  world.add_row(world.search.number, Row { tenths: 32, full_count: 3, worst })
  (world, worst)
}

fn random_glance(edit dice: random.Rng, world: World) -> Order {
  match dice.below(5) {
    0 => choosing(world, :swing(Swing.all[dice.below(3)]))
    1 => choosing(world, :is_engraving(dice.below(2) == 0))
    2 => :press(Tip { face: :obverse, at: vec2(115, 115) })  // This misses the die.
    3 => :let_go(0)
    else => :turn(0.3)
  }
}

test "Strike this ends on its row's figures, whatever the bench was doing and is then asked" {
  set_time_limit(2m)
  seed = each(u16(1), 2, 3)
  (opened, worst) = with_true_row(seed)
  var world = opened, dice = random.new(seed)
  for order in [Order.strike, :heat, :strike] { world.obey(order) }
  run_for(edit world, F64(seed) * 0.7)
  if seed == 2 { world.call_apprentice(true) }
  if seed == 3 {
    world.strike_row(32)
    run_for(edit world, 2.0)
  }

  world.strike_row(32)
  expect world.bench.settings.blank.tenths == 32 and world.bench.settings.swing == :heavy
  expect not world.has_apprentice() and world.queue.replay == worst.jobs
  while not world.queue.replay.is_empty() or world.bench.shop.activity != :idle {
    if dice.below(10) == 0 { world.obey(random_glance(edit dice, world)) }
    if dice.below(200) == 0 { world.find_blank() }
    if dice.below(200) == 0 { world.stop_trials() }
    world.step()
  }

  expect world.bench.readout == worst.readout
}

// A world that's about to play two blows and a heat, having had orders of its own.
fn replaying() -> World {
  var world = first_visit()
  for _ in 0..3 { world.obey(:strike) }
  world.find_blank()
  worst = Outcome { ..made_up_outcome(1, [0, 0]), jobs: [:strike(:heavy), :heat, :strike(:heavy)] }

  world.add_row(world.search.number, Row { tenths: 32, full_count: 3, worst })
  world.strike_row(32)
  world
}

test "eight orders may wait behind a row's jobs, and keep their own swing" {
  set_time_limit(2m)
  var world = replaying()
  choose(edit world, :swing(:light))
  for _ in 0..9 { world.obey(:strike) }
  expect world.queue.replay == [:heat, :strike(:heavy)]
  expect world.queue.waiting == List.filled(8, :strike(:light))

  var swings = List<Swing>()
  for _ in 0..60 * 20 {
    world.step()
    if world.bench.shop.is_landing() { swings.push(world.bench.shop.swing) }
  }

  expect swings == List.filled(2, Swing.heavy) + List.filled(8, Swing.light)
  expect world.bench.readout.heats == 1
}

test "a row's jobs are cancelled by all that cancels waiting orders" {
  set_time_limit(2m)
  var world = replaying()
  order = each(
    some(Order.new_blank),
    choosing(world, :alloy(:gold)),
    choosing(world, :tenths(10)),
    choosing(world, :legend(:obverse, "Liberty and plenty!")),
    Order.press(Tip { face: :obverse, at: vec2(0, 0) }),
    none,
  )

  expect world.queue.replay.size == 3
  if order is some(given) { world.obey(given) } else { world.call_apprentice(true) }
  expect world.queue.replay.is_empty()
}

test "Strike this does nothing on a sheet that's out of date, or for a row that it hasn't" {
  var world = searching()
  (alloy, tenths) = each((Alloy.gold, 32), (:silver, 19))
  choose(edit world, :alloy(alloy))
  before = copy world
  world.strike_row(tenths)
  expect world == before
}

test "a row's blank takes the place of the next one, and no more" {
  var world = replaying(), plain = first_visit()
  choose(edit plain, :tenths(32))
  world.obey(:new_blank)
  plain.obey(:new_blank)
  expect world.bench.shop.piece == plain.bench.shop.piece
}
