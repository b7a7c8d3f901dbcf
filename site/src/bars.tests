import test_tabs { css, open_tab, wait }
import ./helpers { open_dark_workshop, set_field }

with test_tabs

test "Strike, Heat, Trim and Undo share a row, at any width and with the sheet open" {
  set_time_limit(8m)
  tab = open_dark_workshop()
  if each(false, true) {
    tab.click("Find a blank")
    set_field(tab, "Obverse depth", "140")
  }

  for width in [320, 353, 390, 545, 570, 640, 961, 1056, 1110, 1280, 1400, 1440, 1490] {
    tab.resize(width, 860)
    expect not tab.overflows_horizontally(css("html"))
    footer = tab.bounding_box(css(".bench > footer"))
    expect not footer.overlaps(tab.bounding_box(css(".lenses")))
    row = tab.bounding_box(css("footer .primary")).y
    for button in ["Heat", "Trim", "Undo"] { expect tab.bounding_box(button).y == row }
    if width > 544 { expect footer.height < 50.0 }
  }
}

test "the buttons along the bottom never cover each other" {
  set_time_limit(8m)
  tab = open_tab("/")
  wait(100ms)
  tab.type("Obverse depth", "140")
  if each(false, true) { tab.click("Carve the obverse die") }
  wait(50ms)
  for width in [390, 961, 1000, 1056, 1280, 1920] {
    tab.resize(width, 700)
    footer = tab.bounding_box(css(".bench > footer"))
    for bar in [".lenses", ".apprentice"] { expect not footer.overlaps(tab.bounding_box(css(bar))) }
  }
}

test "on a phone Undo shares its row, whatever the other buttons say" {
  set_time_limit(8m)
  tab = open_tab("/")
  wait(100ms)
  if each(false, true) { tab.type("Obverse depth", "140") }
  if each(false, true) { tab.click("Carve the obverse die") }
  wait(50ms)
  for width in [320, 360, 390, 430, 544] {
    tab.resize(width, 800)
    expect tab.bounding_box("Undo").y == tab.bounding_box(css("footer .primary")).y
  }
}
