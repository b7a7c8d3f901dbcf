import random
import test_tabs { BrowserTab, css, wait }
import ./carving { Tool }
import ./helpers { is_untouched, jobs_done, open_dark_workshop, press_at_once, reload, saved_text }

with test_tabs

// Taps a place in the window, whatever is there.
fn tap_at(tab: BrowserTab, x: F64, y: F64) {
  bench = tab.bounding_box(css(".bench"))
  tab.finger_down(css(".bench"), x - bench.x, y - bench.y)
  tab.finger_up()
}

fn double_tap(tab: BrowserTab, button: Str, apart: Duration) {
  box = tab.bounding_box(button)
  (x, y) = (box.x + box.width / 2.0, box.y + box.height / 2.0)
  tap_at(tab, x, y)
  wait(apart)
  tap_at(tab, x, y)
}

test "on a phone, a double tap on Carve cuts nothing and cancels no order, and a later tap does cut" {
  set_time_limit(8m)
  tab = open_dark_workshop()
  tab.resize(390, 844)
  press_at_once(tab, List.filled(4, "Strike"))
  match each(0, 1, 2) {
    0 => double_tap(tab, "Carve the obverse die", 120ms)
    1 => double_tap(tab, "Carve the reverse die", 250ms)
    else => tab.double_click("Carve the obverse die")
  }

  wait(6s)
  expect tab.is_visible("Done") and is_untouched(tab) and jobs_done(tab) == "4 blows, 0 heats"
  press_at_once(tab, ["Done"])
  expect tab.is_visible("Strike")

  tab.click("Carve the obverse die")
  wait(1s)
  tab.tap(css(".large-obverse"))
  wait(50ms)
  expect tab.is_enabled("Undo") and tab.stored_keys(:local) == ["dies"]
}

// The dies have a cut, in case the second tap lands on Clear my cuts.
test "a double tap on Carve changes no die, whatever the window and wherever it's scrolled to" {
  set_time_limit(16m)
  tab = open_dark_workshop()
  tab.click("Carve the obverse die")
  tab.press_in(css(".large-obverse"), "space")
  wait(50ms)
  reload(tab)
  saved = saved_text(tab)
  expect saved is not none

  var dice = random.new(1)
  for (width, height) in [(320, 568), (360, 740), (390, 664), (390, 844), (540, 720), (844, 390)] {
    tab.resize(width, height)
    for _ in 0..12 {
      // The button may be anywhere from the top of the window to its foot.
      button = "Carve the {Face.all[dice.below(2)].name} die"
      was = tab.bounding_box(button)
      tab.scroll_by(css(".bench"), 0.0, was.y - dice.float() * (F64(height) - was.height))
      box = tab.bounding_box(button)
      x = box.x + box.width * (0.2 + 0.6 * dice.float())
      y = box.y + box.height * (0.2 + 0.6 * dice.float())
      tap_at(tab, x, y)
      expect tab.is_visible("Done")
      wait(1ms * dice.below(480))
      tap_at(tab, x, y)
      wait(50ms)
      expect tab.is_disabled("Undo") and saved_text(tab) == saved
      if tab.is_visible("Done") { press_at_once(tab, ["Done"]) }
    }
  }
}

test "a press cuts only if it begins half a second after the dies are called, however it goes on" {
  set_time_limit(16m)
  tab = open_dark_workshop()
  var dice = random.new(1)
  for delay in [0, 200, 490, 510, 1000] {
    for is_finger in [false, true] {
      tab.resize([390, 700, 1400][dice.below(3)], 860)
      die = css(".large-{Face.all[dice.below(2)].name}")
      tab.click("Carve the obverse die")
      tab.click(Tool.all[dice.below(Tool.all.size)].label)
      wait(1ms * delay)
      if is_finger {
        tab.finger_down(die, 100.0, 100.0)
        wait(700ms)
        tab.finger_move(die, 150.0, 150.0)
        tab.finger_up()
      } else {
        tab.point_at(die, 100.0, 100.0)
        tab.pointer_down()
        wait(700ms)
        tab.point_at(die, 150.0, 150.0)
        tab.pointer_up()
      }

      wait(50ms)
      if delay < 500 { expect is_untouched(tab) } else { press_at_once(tab, ["Undo"]) }
      press_at_once(tab, ["Done"])
    }
  }
}
