import test_tabs { BrowserTab, TestColor, css, open_blank_tab, open_tab, role, wait }

with test_tabs

// The GPU is drawn in software, which is slow, so it only draws when a test is about to look.
fn open_workshop() -> BrowserTab {
  tab = open_blank_tab()
  tab.add_gpu()
  tab.resize(1000, 700)
  tab.set_gpu_drawing(false)
  tab.visit("/")
  wait(100ms)
  tab
}

fn develop(tab: BrowserTab) {
  tab.set_gpu_drawing(true)
  wait(34ms)
  tab.set_gpu_drawing(false)
}

// The color at a place in a slot, in a design's units.
fn color_in(tab: BrowserTab, slot: Str, x: F64, y: F64) -> TestColor {
  box = tab.bounding_box(css(slot))
  scale = min(box.width, box.height) / 240.0
  tab.color_at(
    css("canvas"),
    box.x + box.width / 2.0 + x * scale,
    box.y + box.height / 2.0 + y * scale,
  )
}

fn is_blue(color: TestColor) -> Bool { color.b > color.r + 40 }
fn is_silver(color: TestColor) -> Bool { color.g > 60 and (color.r - color.b).abs() < 35 }
fn is_leather(color: TestColor) -> Bool { color.b < color.r < 75 }

test "a blank lies on the bench, with the design that it has yet to take marked on both faces" {
  set_time_limit(2m)
  tab = open_workshop()
  develop(tab)
  for slot in [".large.obverse", ".large.reverse"] {
    expect is_blue(color_in(tab, slot, 0.0, 0.0))
    expect is_silver(color_in(tab, slot, 0.0, 78.0))
    expect is_leather(color_in(tab, slot, 100.0, -100.0))
  }
}

test "a browser with no GPU is told so" {
  tab = open_tab("/")
  wait(100ms)
  expect tab.texts(role(:alert)) == ["This page needs WebGPU."]
}
