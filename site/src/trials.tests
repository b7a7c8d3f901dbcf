import ./blank { Alloy }
import ./die { Design }
import ./settings { Settings }
import ./workshop { steel_of }
import ./world { World }
import ./world_helpers { follow_advice }

test "1.7 mm of silver fills the opening dies on one blank, and falls short on the next two" {
  set_time_limit(2m)
  steel = steel_of(World().bench.shop.dies)
  outcomes = [u16(1), 2, 3].map(seed => try_blank(Blank { tenths: 17 }, steel, seed))
  expect outcomes.map(outcome => outcome.is_full()) == [true, false, false]
}

test "a trial ends as a visitor does who follows the advice at the bench, with Heavy" {
  set_time_limit(2m)
  (alloy, tenths, relief) = (each(Alloy.gold, :silver, :bronze), each(8, 19, 32), each(30, 180))
  (blank, seed) = (Blank { alloy, tenths }, u16(tenths))
  designs = Settings {}.designs.map(design => Design { ..design, relief })
  var world = World(Settings { designs: [designs[0], designs[1]], blank, swing: :heavy }, seed)
  outcome = try_blank(blank, steel_of(world.bench.shop.dies), seed)
  for job in outcome.jobs {
    expect (job == :heat) == world.words().contains("Heat it")
    expect follow_advice(edit world)
  }

  expect not follow_advice(edit world)
  expect outcome.readout == world.bench.readout
}
