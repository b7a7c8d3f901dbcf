// What Undo does with the visitor's dies, and what the apprentice can't do to them.
import ./settings { Choice }
import ./world { World, first_visit, run_for }

fn choose(edit world: World, choice: Choice) { world.obey(:set(world.settings.after(choice))) }

test "one Undo brings back a depth and lettering that the apprentice replaced" {
  set_time_limit(2m)
  var world = first_visit()
  choose(edit world, :relief(:obverse, 140))
  choose(edit world, :legend(:obverse, "FOR VALOUR"))
  designs = copy world.settings.designs

  world.call_apprentice(true)
  run_for(edit world, 2.0)
  expect world.settings.designs != designs
  world.obey(:undo)
  expect world.settings.designs == designs
}
