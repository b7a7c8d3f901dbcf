import test_tabs { BrowserTab, css, wait }
import ./helpers { jobs_done, open_dark_workshop, press_at_once }

with test_tabs

// Taps a place in the window, whatever is there.
fn tap_at(tab: BrowserTab, x: F64, y: F64) {
  bench = tab.bounding_box(css(".bench"))
  tab.finger_down(css(".bench"), x - bench.x, y - bench.y)
  tab.finger_up()
}

fn double_tap(tab: BrowserTab, button: Str, apart: Duration) {
  box = tab.bounding_box(button)
  (x, y) = (box.x + box.width / 2.0, box.y + box.height / 2.0)
  tap_at(tab, x, y)
  wait(apart)
  tap_at(tab, x, y)
}

fn is_untouched(tab: BrowserTab) -> Bool {
  tab.is_disabled("Undo") and tab.stored_keys(:local).is_empty()
}

test "on a phone, a double tap on Carve cuts nothing and cancels no order, and a later tap does cut" {
  set_time_limit(8m)
  tab = open_dark_workshop()
  tab.resize(390, 844)
  press_at_once(tab, List.filled(4, "Strike"))
  match each(0, 1, 2) {
    0 => double_tap(tab, "Carve the obverse die", 120ms)
    1 => double_tap(tab, "Carve the reverse die", 250ms)
    else => tab.double_click("Carve the obverse die")
  }

  wait(6s)
  expect tab.is_visible("Done") and is_untouched(tab) and jobs_done(tab) == "4 blows, 0 heats"
  press_at_once(tab, ["Done"])
  expect tab.is_visible("Strike")

  tab.click("Carve the obverse die")
  wait(1s)
  tab.tap(css(".large-obverse"))
  wait(50ms)
  expect tab.is_enabled("Undo") and tab.stored_keys(:local) == ["dies"]
}
