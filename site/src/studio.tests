import json
import test_tabs { BrowserTab, css, wait }
import ./helpers {
  color_in, develop, drag, is_blue, is_silver, ledger, open_dark_workshop, open_workshop, press,
}

with test_tabs

fn reload(tab: BrowserTab) {
  tab.reload()
  wait(100ms)
}

fn design_of(tab: BrowserTab, face: Str) -> List<Text> {
  ["picture", "depth", "lettering"].map(field => tab.value("{face} {field}"))
}

// Makes the obverse 140% and FOR VALOUR, and gouges a line across the foot of the reverse.
fn make_dies(tab: BrowserTab) {
  tab.type("Obverse depth", "140")
  tab.type("Obverse lettering", "FOR VALOUR")
  tab.click("Carve the reverse die")
  tab.click("Gouge")
  drag(tab, ".large-reverse", (-40.0, 80.0), (40.0, 80.0))
  tab.pointer_up()
  tab.click("Done")
  wait(50ms)
}

const my_obverse: List<Text> = ["portrait", "140", "FOR VALOUR"]

test "a reload brings back both dies, over a new blank and with nothing else" {
  set_time_limit(8m)
  tab = open_workshop()
  make_dies(tab)
  tab.click("Gold")
  tab.type("Thickness", "12")
  press(tab, "Strike")
  reload(tab)
  expect design_of(tab, "Obverse") == my_obverse
  expect design_of(tab, "Reverse") == ["owl", "70", "ONE CROWN * 2027"]
  expect tab.texts(css(".ledger h2")) == ["0 blows, 0 heats"] and ledger(tab)[1] == 2.4
  expect tab.attribute("Silver", "aria-pressed") == "true" and tab.count(css(".tray li")) == 0
  expect tab.is_disabled("Undo") and tab.is_visible("Watch the apprentice")
  expect tab.count(css(".notice")) == 0

  develop(tab)
  expect is_blue(color_in(tab, ".large-reverse", 0.0, 80.0))
  expect is_silver(color_in(tab, ".large-obverse", 0.0, 80.0))
}

test "the apprentice never writes over the saved dies, and an Undo or a reload brings them back" {
  set_time_limit(8m)
  tab = open_dark_workshop()
  make_dies(tab)
  mine = tab.stored(:local, "dies")
  for button in ["Watch the apprentice", "Stop the apprentice", "Watch the apprentice"] {
    tab.click(button)
    wait(1s)
  }

  expect design_of(tab, "Obverse") != my_obverse and tab.stored(:local, "dies") == mine
  if each(true, false) { tab.click("Undo") } else { tab.reload() }
  wait(100ms)
  expect design_of(tab, "Obverse") == my_obverse and tab.stored(:local, "dies") == mine
  expect tab.is_visible("Watch the apprentice")
}

test "a visitor who has changed no die finds the apprentice at his first coin again" {
  set_time_limit(8m)
  tab = open_dark_workshop()
  tab.click("Gold")
  tab.click("Watch the apprentice")
  wait(2s)
  reload(tab)
  expect tab.texts(css(".ledger h2")) == ["3 blows, 0 heats"]
  expect tab.is_visible("Stop the apprentice") and tab.stored(:local, "dies") is none
}

test "an Undo is saved, and so is a stroke that hasn't ended" {
  set_time_limit(8m)
  tab = open_dark_workshop()
  tab.type("Obverse depth", "140")
  wait(50ms)
  tab.click("Undo")
  wait(50ms)
  reload(tab)
  expect tab.value("Obverse depth") == "100" and tab.is_visible("Watch the apprentice")

  tab.click("Carve the reverse die")
  drag(tab, ".large-reverse", (-30.0, 0.0), (30.3, 0.0))
  wait(1.1s)
  saved = json.decode<SavedDies>(tab.stored(:local, "dies") else "")
  expect saved.patterns()[1].dabs.size == 101
}

test "between tabs, the latest change wins" {
  set_time_limit(8m)
  (first, second) = (open_dark_workshop(), open_dark_workshop())
  first.type("Reverse depth", "50")
  wait(50ms)
  second.type("Obverse depth", "150")
  wait(50ms)
  first.click("Gold")
  first.click("Watch the apprentice")
  wait(500ms)
  reload(first)
  expect (first.value("Obverse depth"), first.value("Reverse depth")) == ("150", "70")

  first.type("Obverse depth", "60")
  wait(50ms)
  reload(second)
  expect second.value("Obverse depth") == "60"
}

test "a browser that won't keep the dies is told of, and the bench goes on working" {
  set_time_limit(8m)
  tab = open_dark_workshop()
  tab.set_storage_full(true)
  tab.type("Obverse depth", "140")
  wait(50ms)
  press(tab, "Strike")
  expect tab.texts(css(".notice")) == ["The dies couldn't be saved in this browser."]
  expect tab.texts(css(".ledger h2")) == ["1 blow, 0 heats"]

  tab.set_storage_full(false)
  tab.type("Obverse depth", "150")
  wait(50ms)
  expect tab.count(css(".notice")) == 0
}

test "saved dies that can't be read are told of, and the page opens on the apprentice" {
  set_time_limit(8m)
  tab = open_dark_workshop()
  tab.store(:local, "dies", each("nonsense", "\{}", "null", ""))
  reload(tab)
  expect tab.texts(css(".notice")) == ["The saved dies couldn't be read."]
  expect tab.texts(css(".ledger h2")) == ["3 blows, 0 heats"]
  expect tab.is_visible("Stop the apprentice")

  tab.type("Obverse depth", "140")
  wait(50ms)
  expect tab.count(css(".notice")) == 0
}
