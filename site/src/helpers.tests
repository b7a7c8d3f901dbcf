// How the page's tests open it, work it, read it and look at its picture.
import json
import math { tau }
import test_tabs { BrowserTab, TestColor, css, open_blank_tab, open_tab, wait }
import ./die { Patterns }
import ./saved { SavedDies }

// The GPU is drawn in software, which is slow, so it only draws when a test is about to look.
pub fn open_page() -> BrowserTab {
  tab = open_blank_tab()
  tab.add_gpu()
  tab.resize(1000, 700)
  tab.set_gpu_drawing(false)
  tab.visit("/")
  wait(100ms)
  tab
}

// Sends the apprentice away, and starts from a new blank.
pub fn open_workshop() -> BrowserTab {
  tab = open_page()
  tab.click("New blank")
  tab.click("Firm")
  wait(50ms)
  tab
}

// The same with no GPU. That's quicker, and does for a test that needs no picture and no advice.
pub fn open_dark_workshop() -> BrowserTab {
  tab = open_tab("/")
  wait(100ms)
  tab.click("New blank")
  tab.click("Firm")
  wait(50ms)
  tab
}

// A first visit in a wide window, with no GPU and only New blank pressed.
pub fn open_wide_workshop() -> BrowserTab {
  tab = open_tab("/")
  tab.resize(1400, 860)
  wait(100ms)
  press_at_once(tab, ["New blank"])
  tab
}

// Brings the dies to the middle, and waits until they'll take a press.
pub fn begin_carving(tab: BrowserTab, tool: Str) {
  tab.click("Carve the reverse die")
  tab.click(tool)
  wait(550ms)
}

pub fn develop(tab: BrowserTab) {
  tab.set_gpu_drawing(true)
  wait(34ms)
  tab.set_gpu_drawing(false)
}

// The color at a place in a slot, in a design's units.
pub fn color_in(tab: BrowserTab, slot: Str, x: F64, y: F64) -> TestColor {
  box = tab.bounding_box(css(slot))
  scale = min(box.width, box.height) / 240.0
  tab.color_at(
    css("canvas"),
    box.x + box.width / 2.0 + x * scale,
    box.y + box.height / 2.0 + y * scale,
  )
}

// Turns a design's units into pixels from the corner of a slot.
pub fn pixels_in(tab: BrowserTab, slot: Str, x: F64, y: F64) -> (F64, F64) {
  box = tab.bounding_box(css(slot))
  scale = min(box.width, box.height) / 240.0
  (box.width / 2.0 + x * scale, box.height / 2.0 + y * scale)
}

pub fn point_in(tab: BrowserTab, slot: Str, x: F64, y: F64) {
  (left, top) = pixels_in(tab, slot, x, y)
  tab.point_at(css(slot), left, top)
}

pub fn press(tab: BrowserTab, button: Str, times: Int = 1) {
  for _ in 0..times {
    tab.click(button)
    wait(if button == "Heat" { 3s } else { 1.5s })
  }
}

pub fn play_rounds(tab: BrowserTab, rounds: Int) {
  for _ in 0..rounds {
    press(tab, "Strike", 3)
    press(tab, "Heat")
  }
}

// Presses them all before the next frame.
pub fn press_at_once(tab: BrowserTab, buttons: [Str]) {
  for button in buttons { tab.click(button) }
  wait(50ms)
}

// On a workshop that has just been opened, this ends on a full coin with a wide rim.
pub fn strike_until_full(tab: BrowserTab) {
  press_at_once(tab, ["Heavy", "Strike", "Strike", "Strike", "Strike", "Strike", "Heat", "Strike"])
  wait(12s)
}

pub fn set_field(tab: BrowserTab, field: Str, value: Str) {
  tab.type(field, value)
  wait(50ms)
}

pub fn reload(tab: BrowserTab) {
  tab.reload()
  wait(100ms)
}

pub fn find_blank(tab: BrowserTab) {
  tab.click("Find a blank")
  wait(200ms)
}

pub fn jobs_done(tab: BrowserTab) -> Text { tab.texts(css(".ledger h2")).join("") }

pub fn faces(tab: BrowserTab) -> Text { tab.texts(css("figcaption")).join(", ") }

pub const both_full = "Obverse 100% filled, Reverse 100% filled"

pub fn ledger(tab: BrowserTab) -> List<F64> {
  tab.texts(css(".ledger dd")).map(text => text.cut(' ').0.replace("%", "").to_float() else -1.0)
}

pub fn badges(tab: BrowserTab) -> List<Text> { tab.texts(css(".waiting .badge")) }
pub fn tray_labels(tab: BrowserTab) -> List<Text> { tab.texts(css(".tray li")) }

pub const refusal_words = "That order was refused, since 8 are already waiting."

pub fn finding(tab: BrowserTab) -> Text { tab.texts(css(".finding")).join("") }

pub fn answer(thickness: Str) -> Text { "The thinnest blank that fills is {thickness} mm." }

// Each has the thickness, the number filled, both faces, the blows, the heats and the two weights.
pub fn rows(tab: BrowserTab) -> List<Text> {
  tab.texts(css(".sheet tbody td:not(:last-child)")).chunks(8).map(cells => cells.join(", "))
}

pub fn strike_this(thickness: Str) -> Text { "Strike this {thickness} mm blank" }

// The obverse's lettering, and both depths.
pub fn shown_dies(tab: BrowserTab) -> List<Text> {
  ["Obverse lettering", "Obverse depth", "Reverse depth"].map(field => tab.value(field))
}

pub fn saved_text(tab: BrowserTab) -> Text? { tab.stored(:local, "dies") }

pub fn saved_patterns(tab: BrowserTab) -> Patterns {
  json.decode<SavedDies>(saved_text(tab) else "").patterns()
}

// Whether no die has been changed yet.
pub fn is_untouched(tab: BrowserTab) -> Bool {
  tab.is_disabled("Undo") and tab.stored_keys(:local).is_empty()
}

pub const unsaved_words = "These dies aren't saved, since that would replace your saved ones."

pub fn is_notice_shown(tab: BrowserTab) -> Bool { tab.is_visible(unsaved_words) }

// Its own controls don't count, and it mustn't spill out of the window either.
pub fn expect_no_control_under(tab: BrowserTab, selector: Str) {
  expect not tab.overflows_horizontally(css("html"))
    and not tab.overflows_horizontally(css(selector))
  for box in tab.bounding_boxes(css(selector)) {
    for control in tab.bounding_boxes(css(":is(button, input, select, .slot):not({selector} *)")) {
      expect not box.overlaps(control)
    }
  }
}

// The range of brightness along a short line that runs to the right.
pub fn contrast_along(tab: BrowserTab, slot: Str, x: F64, y: F64) -> Int {
  levels = List.filled_by(16, k => brightness(color_in(tab, slot, x + F64(k), y))).sorted()
  levels[15] - levels[0]
}

// The brightness of three neighboring places, to compare with a later look.
pub fn patch_of(tab: BrowserTab, slot: Str, x: F64, y: F64) -> List<Int> {
  [-3.0, 0.0, 3.0].map(offset => brightness(color_in(tab, slot, x + offset, y)))
}

pub fn differs(a: [Int], b: [Int]) -> Bool {
  List.filled_by(a.size, k => (a[k] - b[k]).abs()).sum() > 45
}

pub fn drag(tab: BrowserTab, slot: Str, from: (F64, F64), to: (F64, F64)) {
  point_in(tab, slot, from.0, from.1)
  tab.pointer_down()
  point_in(tab, slot, to.0, to.1)
}

pub fn count_streaks(tab: BrowserTab) -> Int {
  List
    .filled_by(60, k => color_in(tab, ".large-obverse", F64(k) * 2.0 - 60.0, 35.0))
    .count(color => color.r > color.b + 40)
}

// The colors down the section's slot, from its top.
pub fn down_the_press(tab: BrowserTab, across: F64 = 0.49) -> List<TestColor> {
  box = tab.bounding_box(css(".section"))
  List.filled_by(45, k => {
    tab.color_at(css("canvas"), box.x + box.width * across, box.y + box.height * F64(k) / 45.0)
  })
}

// The color of the newest coin in the tray, or of the one that's `older` places before it.
pub fn color_in_tray(tab: BrowserTab, older: F64 = 0.0) -> TestColor {
  box = tab.bounding_box(css(".tray-slot"))
  tab.color_at(css("canvas"), box.x + box.width * (3.5 - older) / 4.0, box.y + box.height * 0.78)
}

// A coin in the tray is only drawn once, so the GPU has to be drawing when it arrives.
pub fn put_in_tray(tab: BrowserTab) {
  tab.set_gpu_drawing(true)
  tab.click("New blank")
  develop(tab)
}

// Whether the newest coin in the tray reaches a pixel past its design, most of the way round.
pub fn has_rim_in_tray(tab: BrowserTab) -> Bool {
  box = tab.bounding_box(css(".tray-slot"))
  (x, y) = (box.x + box.width * 3.5 / 4.0, box.y + box.height * 0.48)
  reach = box.height * 0.48 * 104.0 / 120.0
  covered = List.filled_by(24, k => F64(k) * tau / 24.0).count(angle => {
    not is_leather(tab.color_at(css("canvas"), x + angle.cos() * reach, y + angle.sin() * reach))
  })

  covered > 12
}

pub fn is_blue(color: TestColor) -> Bool { color.b > color.r + 40 }
pub fn is_silver(color: TestColor) -> Bool { color.g > 60 and (color.r - color.b).abs() < 35 }
pub fn is_leather(color: TestColor) -> Bool { color.b < color.r < 75 }
pub fn brightness(color: TestColor) -> Int { color.r + color.g + color.b }
pub fn is_orange(color: TestColor) -> Bool { color.r > color.b + 50 and color.r > 140 }
pub fn is_gold(color: TestColor) -> Bool { color.r > color.b + 60 and color.g > 90 }
