import test_tabs { BrowserTab, TestColor, css, wait }
import ./blank { Blank }
import ./helpers { color_in, develop, drag, faces, open_workshop }
import ./settings { Choice }
import ./turntable { Turntable }
import ./world { World }
import ./world_helpers { choose, do_rounds, first_visit, with_dies_at }

// The column and the row of each unfilled detail.
fn unfilled(world: World, face: Face) -> List<(Int, Int)> {
  coin = world.bench.shop.piece.coin
  List
    .filled_by(192 * 192, spot => spot)
    .filter(spot => coin.cells[spot].is_unfilled(face, coin.opening))
    .map(spot => (spot % 192, spot / 192))
}

test "faces that read 99% have rings under Gaps, with near neighbors sharing" {
  set_time_limit(2m)
  var world = with_dies_at(30, Blank { alloy: :bronze, tenths: 13 })
  do_rounds(edit world, 3)
  expect world.bench.readout.filled == [99, 99]
  for face in Face.all {
    expect 0 < world.bench.rings(face).size < unfilled(world, face).size / 2
  }

  choose(edit world, :lens(:bare))
  expect Face.all.all(face => world.bench.rings(face).is_empty())
}

test "a face that reads less than 99%, or 100%, has none" {
  set_time_limit(2m)
  (tenths, least, most) = each((8, 97, 98), (12, 100, 100))
  var world = with_dies_at(30, Blank { alloy: :gold, tenths })
  do_rounds(edit world, 4)
  for face in Face.all {
    expect least <= world.bench.readout.filled[Int(face)] <= most
      and world.bench.rings(face).is_empty()
  }
}

fn is_green(color: TestColor) -> Bool { color.g > color.r + 40 and color.g > color.b + 40 }

// How many of the four ways out from a detail cross a ring. A cell is 1.25 of a design's units.
fn count_crossings(tab: BrowserTab, face: Face, cell: (Int, Int), turntable: Turntable) -> Int {
  across = (F64(cell.0) - 95.5) * (if face == :obverse { 1.25 } else { -1.25 })
  (down, roll) = ((F64(cell.1) - 95.5) * 1.25, F64(turntable.roll()))
  x = (across * roll.cos() - down * roll.sin()) * F64(turntable.showing(face).1).cos()
  y = across * roll.sin() + down * roll.cos()
  [(1.0, 0.0), (-1.0, 0.0), (0.0, 1.0), (0.0, -1.0)].count(((dx, dy)) => {
    List.filled_by(24, k => F64(k) * 0.8).any(far => {
      is_green(color_in(tab, ".large-{face.name}", x + dx * far, y + dy * far))
    })
  })
}

// Checks every third detail, since reading the picture is slow.
fn expect_crossings(tab: BrowserTab, world: World, turntable: Turntable, crossings: Int) {
  develop(tab)
  for face in Face.all {
    for cells in unfilled(world, face).chunks(3) {
      expect count_crossings(tab, face, cells[0], turntable) == crossings
    }

    notes = tab.texts(css(".large-{face.name} .rings-note"))
    expect notes == if crossings == 0 { [] } else { ["Rings mark unfilled details"] }
  }
}

test "the rings are drawn round the details, on a phone too, and turn with the coin"
    with test_tabs {
  set_time_limit(32m)
  opened = Clock.monotonic()
  tab = open_workshop()
  tab.click("Heavy")
  tab.click("Bronze")
  for (field, value) in [("Thickness", "13"), ("Obverse depth", "30"), ("Reverse depth", "30")] {
    tab.type(field, value)
  }

  for _ in 0..3 {
    for button in ["Strike", "Strike", "Strike", "Heat"] { tab.click(button) }
    wait(7.5s)
  }

  expect faces(tab) == "Obverse 99% filled, Reverse 99% filled"

  // The same coin, to tell where its details are, and a turntable that has rocked for as long.
  var world = first_visit(), turntable = Turntable()
  for choice in [
    Choice.swing(:heavy), :alloy(:bronze), :tenths(13), :relief(:obverse, 30),
    :relief(:reverse, 30),
  ] {
    choose(edit world, choice)
  }

  do_rounds(edit world, 3)
  turntable.step(F32((Clock.monotonic() - opened).ms()) / 1000, is_coin_in_use: true)
  expect_crossings(tab, world, turntable, 4)

  tab.click("Bare")
  expect_crossings(tab, world, turntable, 0)
  tab.click("Gaps")
  tab.resize(390, 800)
  expect_crossings(tab, world, turntable, 4)

  // A drag of 60 units turns it by a radian.
  tab.resize(1000, 700)
  drag(tab, ".large-obverse", (0.0, 0.0), (45.0, 0.0))
  turntable.drag(0.75)
  expect_crossings(tab, world, turntable, 4)
}
