import test_tabs { css, wait }
import ./cell { Face }
import ./grid
import ./helpers { jobs_done, open_page }
import ./world { World }
import ./world_helpers { field_of, run_for, watch_lesson }

// The percentage that's unfilled of a face's details between two radii, in cells.
fn unfilled_between(world: World, face: Face, inner: u8, outer: u8) -> Int {
  coin = world.bench.shop.piece.coin
  var details = 0, unfilled = 0
  for spot, cell in coin.cells {
    if grid.is_within(spot, inner) or not grid.is_within(spot, outer) { continue }
    if cell.is_detail(face) { details += 1 }
    if cell.is_unfilled(face, coin.opening) { unfilled += 1 }
  }

  unfilled * 100 / details
}

// Watches all five lessons, and returns the number of the blank that each was struck from.
fn expect_lessons(edit world: World) -> List<u16> {
  var blanks = List<u16>(), starved_weight = 0
  for number, lesson in lessons {
    watch_lesson(edit world, number)
    blanks.push(world.bench.shop.piece.number)
    match number {
      1 => {
        expect unfilled_between(world, :obverse, 58, 70) > 15
        expect unfilled_between(world, :obverse, 0, 55) < 5
      }
      2 => {
        expect unfilled_between(world, :reverse, 0, 20) > 60
        starved_weight = world.bench.readout.weights.blank
      }
      // The others fill, with blows to spare for a blank that's worse than any that's tried here.
      else => expect world.bench.readout.filled == [100, 100]
        and world.bench.readout.blows + 2 <= lesson.most_blows
    }

    if number == 3 {
      expect world.bench.readout.weights.blank > 2 * starved_weight
    }

    if number == 4 { expect world.bench.shop.dies[1].dabs.size == 13 }
  }

  blanks
}

test "each lesson turns out as the apprentice says, twice over" {
  set_time_limit(8m)
  var world = World.under_way()
  expect (world.bench.readout.blows, field_of(world), world.bench.readout.filled)
    == (3, "1.91", [70, 66])
  for _ in 0..2 { _ = expect_lessons(edit world) }
  expect world.bench.shop.tray.tickets().map(ticket => ticket.blank.tenths) == [30, 12, 9, 24]
}

// These came from weighing all 65,536 blanks, and giving the lessons on some hundreds of them.
test "each lesson turns out as he says on the blanks that suit it least" {
  set_time_limit(8m)
  (lesson, blank) = each(
    (0, 47_197),  // This is the lightest.
    (1, 50_708),  // The lettering comes nearest to filling.
    (1, 22_003),  // The ship comes nearest to running short too.
    (2, 40_530),  // The metal stops the dies.
    (2, 37_269),  // The dies end furthest from that.
    (3, 192),     // This is the heaviest.
    (4, 0),       // The count of blanks starts again while he's punching stars.
  )

  var world = World(first_blank: u16.wrap(blank - [1, 3, 5, 7, 22][lesson]))
  world.call_apprentice(true)
  expect Int(expect_lessons(edit world)[lesson]) == blank
}

test "the third lesson's crown is still starved where the metal stops the dies" {
  set_time_limit(2m)
  var world = World(first_blank: 40_525)
  world.call_apprentice(true)
  watch_lesson(edit world, 0)
  watch_lesson(edit world, 1)
  watch_lesson(edit world, 2)
  expect world.bench.readout.is_packed and world.bench.readout.blows == 6
  expect unfilled_between(world, :reverse, 0, 20) > 60

  // A visitor who takes over there isn't sent to strike it again.
  world.call_apprentice(false)
  expect world.words().starts_with("The dies can close no further")
}

test "the crown that a deep portrait starves does fill behind a shallow one" {
  set_time_limit(2m)
  var settings = lessons[2].settings
  settings.designs[0].relief = 50
  var world = World(settings, each(1, 40_530, 37_269))
  for _ in 0..3 {
    world.obey(:strike)
    run_for(edit world, 1.5)
  }

  expect unfilled_between(world, :reverse, 0, 20) == 0
}

test "the apprentice works until a visitor does, and comes back when he's called" with test_tabs {
  set_time_limit(8m)
  tab = open_page()
  expect tab.has_text(css(".words"), "The apprentice is striking")
  expect jobs_done(tab) == "3 blows, 0 heats"
  tab.click("Pressure")
  wait(100ms)
  expect tab.is_visible("Stop the apprentice")

  tab.click("Bronze")
  wait(3s)
  expect jobs_done(tab) == "0 blows, 0 heats"
  tab.click("Watch the apprentice")
  wait(2.5s)
  expect jobs_done(tab) == "1 blow, 0 heats"
  expect tab.attribute("Silver", "aria-pressed") == "true"
}
