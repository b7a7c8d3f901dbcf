// Trimming: first as the world carries it out, and then on the page and in its picture.
import math { tau }
import shading { direction }
import test_tabs { BrowserTab, css, open_tab, role, wait }
import ./audit
import ./blank { Blank }
import ./cell { Face }
import ./engraver { Tip }
import ./helpers {
  answer, badges, both_full, brightness, color_in, color_in_tray, develop, down_the_press, faces,
  find_blank, finding, has_rim_in_tray, is_blue, is_leather, is_silver, jobs_done, ledger,
  open_dark_workshop, open_page, open_workshop, press, press_at_once, put_in_tray, refusal_words,
  rows, strike_this, strike_until_full, tray_labels,
}
import ./order { Order }
import ./sound { Ear, Speaker }
import ./world { World }
import ./world_helpers {
  choose, do_job, do_rounds, first_visit, follow_advice, run_for, with_dies_at,
}

fn marks(world: World, face: Face) -> List<Bool> {
  coin = world.bench.shop.piece.coin
  coin.cells.map(cell => cell.is_unfilled(face, coin.opening))
}

// Trims an idle bench's coin, and checks all that has to stay as it was.
fn trim(edit world: World) {
  before = copy world
  world.obey(:trim)
  audit.expect_trimmed(before.bench.shop.piece, world.bench.shop.piece)
  audit.expect_changes_noted(before.bench.shop, world.bench.shop)
  audit.expect_figures_fit(world)
  (was, now) = (before.bench.readout, world.bench.readout)
  expect (now.weights.coin, now.field, now.filled) == (was.weights.coin, was.field, was.filled)
  for face in Face.all { expect marks(world, face) == marks(before, face) }
}

test "deep dies that have stalled fill their coin, if it's trimmed whenever they do" {
  set_time_limit(4m)
  var world = with_dies_at(180, Blank { tenths: 32 }), trims = 0
  loop {
    while follow_advice(edit world) {}
    if world.bench.readout.filled == [100, 100] { break }
    expect world.words().starts_with("The dies can close no further")
    expect world.bench.readout.weights.rim > 100 and trims < 5

    trim(edit world)
    trims += 1
    expect world.bench.readout.weights.rim == 0
    expect not world.words().starts_with("The dies can close no further")
  }

  expect trims > 0
}

test "a coin can be struck and trimmed until the dies reach their stop, and after that" {
  set_time_limit(4m)
  var world = with_dies_at(30, Blank { alloy: :gold, tenths: 32 })
  for _ in 0..12 {
    do_rounds(edit world, 1)
    trim(edit world)
  }

  expect world.bench.readout.field == 400_000 and world.bench.readout.weights.rim == 0
}

test "a detail that was cut by hand on the design's very edge stays filled" {
  set_time_limit(4m)
  var world = with_dies_at(30, Blank { alloy: :gold, tenths: 32 })
  face = each(Face.all)
  choose(edit world, :tool(:stars))
  for k in 0..24 {
    world.obey(:press(Tip { face, at: direction(F32(k) * tau / 24 + 0.05) * 100 }))
    world.obey(:let_go(0))
  }

  do_rounds(edit world, 2)
  expect world.bench.readout.filled == [100, 100]
  trim(edit world)
  expect 0 < world.bench.readout.weights.rim < 20 and world.bench.readout.weights.trimmed > 200

  once = copy world.bench.shop.piece
  trim(edit world)
  expect world.bench.shop.piece == once
}

test "a trim waits for a blow, and an order that comes after it waits for the trim" {
  var world = first_visit()
  for order in [Order.strike, :strike, :trim, :strike] { world.obey(order) }
  while world.queue.waiting.first() != :trim or world.bench.shop.activity != :idle { world.step() }
  rim = world.bench.readout.weights.rim
  expect rim > 0 and world.bench.readout.weights.trimmed == 0

  run_for(edit world, 2.0)
  expect world.bench.readout.blows == 3
  expect world.bench.readout.weights.trimmed == rim and world.bench.readout.weights.rim > 0
}

// The figure comes from the program as it was before it could trim.
test "a coin that's never trimmed comes out as it always did, to the nanometer" {
  var world = first_visit(), digest = 0
  choose(edit world, :swing(:heavy))
  do_rounds(edit world, 2)
  do_job(edit world, :strike)
  for cell in world.bench.shop.piece.coin.cells {
    digest = (digest * 31 + cell.metal * 7 + cell.work) % 1_000_000_007
  }

  expect (digest, world.bench.shop.piece.coin.packed_opening) == (79_794_071, 1_418_673)
}

test "Trim silently moves the rim's weight to a line of its own, and a second does nothing"
    with test_tabs, Speaker = Ear {} {
  set_time_limit(8m)
  tab = open_dark_workshop()
  strike_until_full(tab)
  expect jobs_done(tab) == "6 blows, 1 heat" and faces(tab) == both_full
  expect ledger(tab) == [141.0, 1.59, 16.25, 2.36, 18.61]

  for _ in 0..2 {
    press_at_once(tab, ["Trim"])
    expect tab.texts(css(".ledger dt"))[2..]
      == ["Coin", "Squeezed-out rim", "Trimmed-off rim", "Blank"]
    expect ledger(tab) == [140.0, 1.59, 16.25, 0.0, 2.36, 18.61]
    wait(1s)
    expect jobs_done(tab) == "6 blows, 1 heat" and faces(tab) == both_full
    expect Speaker.play.calls.size == 6
  }

  // A new rim is weighed apart from the old one, and a new blank has neither.
  press_at_once(tab, ["Strike"])
  wait(1.5s)
  [_, _, coin, rim, trimmed, blank] = ledger(tab) else panic("the ledger has six figures")
  expect rim > 0.1 and trimmed == 2.36 and (coin + rim + trimmed - blank).abs() < 0.001
  press_at_once(tab, ["New blank"])
  expect ledger(tab) == [100.0, 2.4, 18.6, 0.0, 18.6]
}

test "an unstruck blank has nothing to trim, and doesn't go to the tray for it" with test_tabs {
  set_time_limit(8m)
  tab = open_workshop()
  (words, tray) = (tab.texts(css(".words")), tray_labels(tab))
  press_at_once(tab, ["Trim"])
  expect jobs_done(tab) == "0 blows, 0 heats" and ledger(tab) == [100.0, 2.4, 18.61, 0.0, 18.61]
  expect faces(tab) == "Obverse 0% filled, Reverse 0% filled" and tab.texts(css(".words")) == words
  press_at_once(tab, ["New blank"])
  expect tray_labels(tab) == tray
}

test "a trim waits behind blows and heats, and is no step of Undo" with test_tabs {
  set_time_limit(8m)
  tab = open_dark_workshop()
  press_at_once(tab, ["Strike", "Heat", "Strike", "Trim"])
  expect badges(tab) == ["3 orders waiting"]
  wait(6s)
  expect badges(tab) == [] and jobs_done(tab) == "2 blows, 1 heat"
  expect faces(tab) == "Obverse 45% filled, Reverse 42% filled"
  expect ledger(tab)[1..] == [2.0, 18.53, 0.0, 0.08, 18.61]
  expect tab.is_disabled("Undo") and tab.stored_keys(:local).is_empty()
}

test "a trim is refused while eight orders wait, and counts as one of them" with test_tabs {
  set_time_limit(8m)
  tab = open_dark_workshop()
  (ninth, tenth) = each(("Strike", "Trim"), ("Trim", "Strike"))
  press_at_once(tab, List.filled(8, "Strike") + [ninth])
  expect badges(tab) == ["8 orders waiting"] and not tab.is_visible(refusal_words)
  press_at_once(tab, [tenth])
  expect badges(tab) == ["8 orders waiting"] and tab.is_visible(refusal_words)
}

test "with changed dies the coin on the bench is trimmed, and Undo doesn't bring its rim back"
    with test_tabs {
  set_time_limit(8m)
  tab = open_dark_workshop()
  strike_until_full(tab)
  tab.type("Obverse depth", "140")
  press_at_once(tab, ["Trim"])
  expect ledger(tab)[2..] == [16.25, 0.0, 2.36, 18.61] and tab.is_visible("Strike a new blank")
  press_at_once(tab, ["Undo"])
  expect tab.value("Obverse depth") == "100" and ledger(tab)[2..] == [16.25, 0.0, 2.36, 18.61]
}

test "the apprentice stands aside for Trim, but not for a T that's typed as lettering"
    with test_tabs {
  set_time_limit(8m)
  tab = open_dark_workshop()
  press_at_once(tab, ["Watch the apprentice"])
  wait(6s)
  expect tab.is_visible("Stop the apprentice")
  press_at_once(tab, ["Trim"])
  expect tab.is_visible("Watch the apprentice")

  press_at_once(tab, ["Strike"])
  wait(3s)
  figures = ledger(tab)
  expect figures[3] > 0.0
  tab.press_in("Obverse lettering", "t")
  wait(1s)
  expect tab.value("Obverse lettering").has('t') and ledger(tab) == figures
  tab.press_in("Heavy", "t")
  wait(50ms)
  expect ledger(tab)[3] == 0.0
}

test "Trim's tip says that it makes room for more blows" with test_tabs {
  set_time_limit(8m)
  tab = open_tab("/")
  tab.hover("Trim")
  wait(1s)
  expect tab.has_text(role(:tooltip), "makes room for more blows")
}

test "a trim waits behind a row's jobs, leaves the sheet good, and shows in the tray"
    with test_tabs {
  set_time_limit(16m)
  tab = open_workshop()
  tab.resize(1400, 860)
  find_blank(tab)
  found = rows(tab)
  tab.click(strike_this("1.8"))
  tab.press("t")
  wait(50ms)
  expect badges(tab) == ["6 blows, 2 heats left", "1 order waiting"]
  wait(17s)
  expect jobs_done(tab) == "7 blows, 2 heats" and faces(tab) == both_full
  expect ledger(tab)[1..] == [1.02, 11.15, 0.0, 2.8, 13.95]
  expect finding(tab) == answer("1.8") and rows(tab) == found

  put_in_tray(tab)
  expect tray_labels(tab)[0] == "1.8 mm, 100%"
  expect is_silver(color_in_tray(tab)) and not has_rim_in_tray(tab)
}

// How many of twelve places around each face have metal, at a radius in a design's units.
fn metal_around(tab: BrowserTab, radius: F64) -> List<Int> {
  [".large-obverse", ".large-reverse"].map(slot => {
    List
      .filled_by(12, k => F64(k) * tau / 12.0)
      .count(
        angle => not is_leather(color_in(tab, slot, angle.cos() * radius, angle.sin() * radius))
      )
  })
}

// How much of the slice is black on each side, a little outside the design. At 1000 by 700, its
// grid is 86% of its slot across.
fn air_in_collar(tab: BrowserTab) -> List<Int> {
  [-1.0, 1.0].map(sign => {
    down_the_press(tab, across: 0.5 + sign * 0.86 * 103.0 / 240.0)
      .count(color => brightness(color) < 40)
  })
}

test "a trimmed coin ends at its design under every lens and in the slice, until it's struck again"
    with test_tabs {
  set_time_limit(16m)
  tab = open_workshop()
  strike_until_full(tab)
  develop(tab)
  expect metal_around(tab, 103.0) == [12, 12] and air_in_collar(tab) == [0, 0]

  tab.click("Trim")
  for lens in ["Pressure", "Hardness", "Bare", "Gaps"] {
    tab.click(lens)
    develop(tab)
    expect metal_around(tab, 103.0) == [0, 0] and metal_around(tab, 97.0) == [12, 12]

    // The colors down the slice are 0.142 mm apart, and Field is 1.59 mm.
    expect air_in_collar(tab).all(count => count is 11 | 12)
  }

  press(tab, "Heat")
  press(tab, "Strike", 2)
  develop(tab)
  expect metal_around(tab, 103.0) == [12, 12] and air_in_collar(tab) == [0, 0]
}

test "a mark at a cut edge stays, and doesn't spread into the collar" with test_tabs {
  set_time_limit(8m)
  tab = open_page()
  tab.click("Trim")
  develop(tab)
  expect is_blue(color_in(tab, ".large-obverse", 69.0, -69.0))
  expect air_in_collar(tab).all(count => count is 13 | 14)
}

test "a new blank cancels a trim that waits, and the coin in the tray has its rim" with test_tabs {
  set_time_limit(8m)
  tab = open_workshop()
  press_at_once(tab, ["Heavy", "Strike", "Strike", "Strike", "Strike", "Trim"])
  wait(5.5s)
  expect jobs_done(tab) == "4 blows, 0 heats"
  expect badges(tab) == ["1 order waiting"]

  put_in_tray(tab)
  expect badges(tab) == [] and ledger(tab)[2..] == [18.6, 0.0, 18.6]
  expect has_rim_in_tray(tab)
}
