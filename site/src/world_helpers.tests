// How the tests of the World set one up and work it, with no page.
import ./blank { Blank, Tenths }
import ./die { Design }
import ./hammer { Swing }
import ./lessons { lessons }
import ./order { Order }
import ./readout { Readout }
import ./settings { Choice, Settings }
import ./sheet { Row }
import ./trials { Outcome }
import ./world { World }

// A die with nothing on it but the border.
pub const bare = Design { motif: :plain, legend: "" }

// A first visit, with New blank and Firm pressed.
pub fn first_visit() -> World {
  var world = World.under_way()
  world.obey(:new_blank)
  choose(edit world, :swing(:firm))
  world
}

// One on which a blank and a depth for both dies have then been chosen, with Heavy.
pub fn with_dies_at(relief: die.Relief, blank: Blank) -> World {
  var world = first_visit(), settings = Settings { blank, swing: :heavy }
  for edit design in settings.designs { design.relief = relief }
  world.obey(:set(settings))
  world
}

pub fn choosing(world: World, choice: Choice) -> Order { :set(world.bench.settings.after(choice)) }
pub fn choose(edit world: World, choice: Choice) { world.obey(choosing(world, choice)) }

pub fn run_for(edit world: World, seconds: F64) {
  for _ in 0..(seconds * 60.0).to_int_clamped() { world.step() }
}

pub fn do_job(edit world: World, order: Order) {
  world.obey(order)
  world.step()
  while world.bench.shop.activity != :idle { world.step() }
}

// A round is three blows and a heat.
pub fn do_rounds(edit world: World, rounds: Int) {
  for _ in 0..rounds {
    for order in [Order.strike, :strike, :strike, :heat] { do_job(edit world, order) }
  }
}

// Does what the words above the bench say, and returns false if they ask for nothing more.
pub fn follow_advice(edit world: World) -> Bool {
  words = world.words()
  if words.contains("Strike") {
    before = world.bench.readout.field
    do_job(edit world, :strike)

    // Only the first blow, which is advised before the swing is judged, may bounce off.
    expect world.bench.readout.field < before or world.bench.readout.blows == 1
  } else if words.contains("Heat it") {
    do_job(edit world, :heat)
  } else if words.contains("Swing harder") {
    do_job(edit world, choosing(world, :swing(Swing.all[Int(world.bench.settings.swing) + 1])))
  } else {
    return false
  }

  true
}

// Lets the apprentice work until he has something to say about the result.
pub fn watch_lesson(edit world: World, number: Int) {
  for _ in 0..60 * 60 {
    if world.words() == lessons[number].outcome { return }
    world.step()
  }

  panic("the lesson didn't end")
}

pub fn field_of(world: World) -> Text { (F64(world.bench.readout.field) / 1e6).to_fixed(2) }

pub fn made_up_outcome(seed: u16, filled: [Int; 2], jobs: Int = 1) -> Outcome {
  Outcome { seed, jobs: List.filled(jobs, :strike(:heavy)), readout: Readout { filled } }
}

// A row that no trial was run for.
pub fn made_up_row(tenths: Tenths, is_full: Bool) -> Row {
  Row {
    tenths,
    full_count: if is_full { 3 } else { tenths % 3 },
    worst: made_up_outcome(1, [0, 0]),
  }
}
