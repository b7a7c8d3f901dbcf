import math { tau }
import test_tabs { BrowserTab, wait }
import ./coin { sample }
import ./helpers {
  badges, brightness, color_in, develop, down_the_press, has_rim_in_tray, is_blue, is_leather,
  jobs_done, ledger, open_page, open_workshop, press, press_at_once, put_in_tray, strike_until_full,
}

test "only the empty cells outside the design are drawn as other than they are" {
  var cells = sample().cells
  (notch, detail) = (grid.spot_at(96, 16), grid.spot_at(176, 96))
  for spot, edit cell in cells {
    if grid.is_within(spot, design_radius) and spot != notch { cell.metal = 1000 }
  }

  cells[detail].metal = 7
  for spot, cell in carried_outward(cells) {
    if grid.is_within(spot, design_radius) or spot == detail {
      expect cell == cells[spot]
    } else {
      // Where the metal stops short of the edge, there's none to carry on.
      is_past_notch = spot % side == 96 and spot < notch
      if is_past_notch {
        expect cell.metal == 0
      } else if spot > notch + 9 {
        expect cell.metal == 1000
      }
    }
  }
}

test "a cut edge is a circle of 32 mm, whichever way it's measured" (degrees: u16) {
  for (millimeters, is_covered) in [(F32(15.98), true), (F32(16.02), false)] {
    uv = shading.direction(F32(degrees % 360) * tau / 360) * (millimeters / 38.4) + 0.5
    expect (cut(rgba(0, 0, 0, 1), uv).a > 0.5) == is_covered
  }
}

// How many of twelve places around each face have metal, at a radius in a design's units.
fn metal_around(tab: BrowserTab, radius: F64) -> List<Int> {
  [".large-obverse", ".large-reverse"].map(slot => {
    List
      .filled_by(12, k => F64(k) * tau / 12.0)
      .count(
        angle => not is_leather(color_in(tab, slot, angle.cos() * radius, angle.sin() * radius))
      )
  })
}

// How much of the slice is black on each side, a little outside the design. At 1000 by 700, its
// grid is 86% of its slot across.
fn air_in_collar(tab: BrowserTab) -> List<Int> {
  [-1.0, 1.0].map(sign => {
    down_the_press(tab, across: 0.5 + sign * 0.86 * 103.0 / 240.0)
      .count(color => brightness(color) < 40)
  })
}

test "a trimmed coin ends at its design under every lens and in the slice, until it's struck again"
    with test_tabs {
  set_time_limit(16m)
  tab = open_workshop()
  strike_until_full(tab)
  develop(tab)
  expect metal_around(tab, 103.0) == [12, 12] and air_in_collar(tab) == [0, 0]

  tab.click("Trim")
  for lens in ["Pressure", "Hardness", "Bare", "Gaps"] {
    tab.click(lens)
    develop(tab)
    expect metal_around(tab, 103.0) == [0, 0] and metal_around(tab, 97.0) == [12, 12]

    // The colors down the slice are 0.142 mm apart, and Field is 1.59 mm.
    expect air_in_collar(tab).all(count => count is 11 | 12)
  }

  press(tab, "Heat")
  press(tab, "Strike", 2)
  develop(tab)
  expect metal_around(tab, 103.0) == [12, 12] and air_in_collar(tab) == [0, 0]
}

test "a mark at a cut edge stays, and doesn't spread into the collar" with test_tabs {
  set_time_limit(8m)
  tab = open_page()
  tab.click("Trim")
  develop(tab)
  expect is_blue(color_in(tab, ".large-obverse", 69.0, -69.0))
  expect air_in_collar(tab).all(count => count is 13 | 14)
}

test "a new blank cancels a trim that waits, and the coin in the tray has its rim" with test_tabs {
  set_time_limit(8m)
  tab = open_workshop()
  press_at_once(tab, ["Heavy", "Strike", "Strike", "Strike", "Strike", "Trim"])
  wait(5.5s)
  expect jobs_done(tab) == "4 blows, 0 heats"
  expect badges(tab) == ["1 order waiting"]

  put_in_tray(tab)
  expect badges(tab) == [] and ledger(tab)[2..] == [18.6, 0.0, 18.6]
  expect has_rim_in_tray(tab)
}
