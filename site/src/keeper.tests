import shading { vec2 }
import ./engraver { Tip }
import ./world { World }
import ./world_helpers { choose, first_visit, run_for }

// A world whose visitor has set the obverse to 140%, and the text that it's saved as.
fn with_saved_dies() -> (World, Text) {
  var world = first_visit()
  choose(edit world, :relief(:obverse, 140))
  (world, json.encode(SavedDies.of(world.bench.shop.patterns())))
}

fn may_save(world: World, text: Text) -> Bool {
  Keeper { text }.allows(world.own_dies() else panic("the visitor has made dies"), text)
}

test "dies that the apprentice was stopped from changing are still the saved pair" {
  set_time_limit(2m)
  (saved, text) = with_saved_dies()
  var world = saved
  for is_wanted in [true, false] { world.call_apprentice(is_wanted) }
  run_for(edit world, 0.1)
  choose(edit world, :relief(:reverse, 120))
  expect may_save(world, text)
}

test "his dies aren't saved when Undo comes to them by way of the visitor's" {
  set_time_limit(2m)
  (saved, text) = with_saved_dies()
  var world = saved
  world.call_apprentice(true)
  run_for(edit world, 0.1)

  // A press that misses his die is a step, and the next call puts the visitor's dies on top of it.
  world.obey(:press(Tip { face: :obverse, at: vec2(115, 115) }))
  world.call_apprentice(true)
  for (relief, is_allowed) in [(140, true), (100, false), (140, true)] {
    world.obey(:undo)
    expect world.bench.settings.designs[0].relief == relief and may_save(world, text) == is_allowed
  }
}

test "a change is found once, and no more than once a second during a stroke" {
  var keeper = Keeper { text: none }, custody = Custody()
  expect not keeper.finds_change(custody, false, 500.0)
  custody.count_change()
  expect not keeper.finds_change(custody, true, 1499.0)
  expect keeper.finds_change(custody, true, 1500.0)
  expect not keeper.finds_change(custody, false, 1501.0)
  custody.count_change()
  expect keeper.finds_change(custody, false, 1502.0)
}
