import test_tabs { BrowserTab, becomes_true, css, wait }
import ./helpers {
  answer, badges, begin_carving, both_full, faces, find_blank, finding, jobs_done, ledger,
  open_dark_workshop, open_wide_workshop, press_at_once, reload, rows, set_field, strike_this,
  tray_labels,
}
import ./sound { Ear, Speaker }

with test_tabs

const out_of_date = "This sheet is out of date, since the bench has other dies or another metal."

// A worker's job takes 10 ms in a test, so the first row comes in the second frame.
fn start_trials(tab: BrowserTab) {
  tab.click("Find a blank")
  expect becomes_true(50ms, () => finding(tab).starts_with("Trials are running"))
}

test "the opening dies need 1.8 mm of silver, whichever blank is on the bench" {
  set_time_limit(16m)
  tab = open_dark_workshop()
  find_blank(tab)
  first = rows(tab)
  expect finding(tab) == answer("1.8") and tab.texts(css(".sheet .answer")) == ["1.8 mm"]
  expect first.size <= 6 and first == first.sorted()
  expect first.has("1.7 mm, 1 of 3 filled, 99%, 100%, 7, 2, 13.18 g, 2.63 g")
  expect first.has("1.8 mm, 3 of 3 filled, 100%, 100%, 7, 2, 13.95 g, 2.80 g")

  for _ in 0..2 { tab.click("New blank") }
  start_trials(tab)
  expect rows(tab).is_empty()
  wait(200ms)
  expect rows(tab) == first and finding(tab) == answer("1.8")
}

test "Strike this ends on its row's figures each time, and every such coin goes to the tray" {
  set_time_limit(16m)
  tab = open_dark_workshop()
  find_blank(tab)
  tab.click(strike_this("1.7"))
  wait(50ms)
  expect tab.texts(css(".blank output")) == ["1.7 mm"]
  expect tab.attribute("Heavy", "aria-pressed") == "true"
  expect badges(tab) == ["6 blows, 2 heats left"]
  wait(14s)
  expect badges(tab) == ["1 blow, 0 heats left"]
  wait(2s)
  expect jobs_done(tab) == "7 blows, 2 heats"
  expect faces(tab) == "Obverse 99% filled, Reverse 100% filled"
  expect ledger(tab) == [121.0, 0.95, 10.55, 2.63, 13.18]
  expect tab.count(css(".rings-note")) == 1 and tab.is_visible(css(".large-obverse .rings-note"))

  for _ in 0..2 {
    tab.click(strike_this("1.8"))
    wait(16s)
    expect faces(tab) == both_full and ledger(tab)[1..] == [1.02, 11.15, 2.8, 13.95]
  }

  tab.click("New blank")
  wait(50ms)
  expect tray_labels(tab) == ["1.8 mm, 100%", "1.8 mm, 100%", "1.7 mm, 99%", "2.4 mm, 66%"]
}

test "trials are silent, and change nothing at the bench while it's worked" with Speaker = Ear {} {
  set_time_limit(16m)
  tab = open_dark_workshop()
  start_trials(tab)
  for button in ["Strike", "Heat", "Strike"] { tab.click(button) }
  wait(20ms)
  expect badges(tab) == ["2 orders waiting"] and tab.is_disabled("Trying…")
  wait(6s)
  expect jobs_done(tab) == "2 blows, 1 heat" and ledger(tab)[..2] == [126.0, 2.0]
  expect faces(tab) == "Obverse 45% filled, Reverse 42% filled"
  expect Speaker.play.calls.size == 2
  expect finding(tab) == answer("1.8")
  expect tray_labels(tab) == ["2.4 mm, 66%"]
  expect tab.is_disabled("Undo") and tab.stored_keys(:local).is_empty()

  tab.click("New blank")
  wait(50ms)
  expect ledger(tab)[4] == 18.6
}

test "a row's blows keep Heavy, other orders wait behind them, and a new blank cancels them" {
  set_time_limit(16m)
  tab = open_dark_workshop()
  tab.click("Bronze")
  find_blank(tab)
  expect finding(tab) == answer("1.9")
  expect rows(tab).has("1.9 mm, 3 of 3 filled, 100%, 100%, 9, 4, 12.34 g, 2.52 g")

  for button in [strike_this("1.9"), "Light", "Heat"] { tab.click(button) }
  wait(50ms)
  expect badges(tab) == ["8 blows, 4 heats left", "1 order waiting"]
  wait(28s)
  expect jobs_done(tab) == "9 blows, 5 heats" and faces(tab) == both_full and ledger(tab)[1] == 1.09

  tab.click(strike_this("1.9"))
  wait(2.2s)
  expect jobs_done(tab) == "2 blows, 0 heats"
  tab.click("New blank")
  wait(5s)
  expect jobs_done(tab) == "0 blows, 0 heats" and badges(tab) == []
}

test "dies that even 3.2 mm doesn't fill get no answer" {
  set_time_limit(16m)
  tab = open_dark_workshop()
  for field in ["Obverse depth", "Reverse depth"] { tab.type(field, "180") }
  find_blank(tab)
  expect finding(tab) == "Even 3.2 mm doesn't fill on all three blanks."
  expect rows(tab) == ["3.2 mm, 0 of 3 filled, 88%, 86%, 12, 2, 24.71 g, 5.50 g"]
  expect tab.count(css(".sheet .answer")) == 0

  tab.click(strike_this("3.2"))
  wait(24s)
  expect jobs_done(tab) == "12 blows, 2 heats" and ledger(tab)[3..] == [5.5, 24.71]
  expect faces(tab) == "Obverse 88% filled, Reverse 86% filled"
}

// These dies fill at once, so their trials are quick.
fn open_with_bare_gold() -> BrowserTab {
  tab = open_dark_workshop()
  tab.click("Gold")
  for face in ["Obverse", "Reverse"] {
    tab.type("{face} picture", "plain")
    tab.type("{face} lettering", "")
  }

  tab
}

test "a sheet is out of date while the bench has other steel or another metal" {
  set_time_limit(16m)
  tab = open_with_bare_gold()
  find_blank(tab)
  expect rows(tab)[0] == "0.8 mm, 3 of 3 filled, 100%, 100%, 2, 0, 11.35 g, 0.66 g"
  begin_carving(tab, "Stars")
  expect finding(tab) == answer("0.8")

  steps = [(css(".large-reverse"), false), ("Undo", true), ("Silver", false), ("Gold", true)]
  for (target, is_good) in steps {
    tab.click(target)
    wait(50ms)
    expect finding(tab) == if is_good { answer("0.8") } else { out_of_date }
    expect tab.count(css(".sheet td button:enabled")) == if is_good { rows(tab).size } else { 0 }
    expect tab.count(css(".sheet .answer")) == if is_good { 1 } else { 0 }
  }

  set_field(tab, "Thickness", "12")
  expect finding(tab) == answer("0.8") and tab.is_enabled(strike_this("0.8"))
}

test "trials that are stopped keep their rows, and so do those that a change stops" {
  set_time_limit(16m)
  tab = open_dark_workshop()
  start_trials(tab)
  expect becomes_true(50ms, () => rows(tab).size > 0)
  kept = rows(tab)
  tab.click("Stop the trials")
  wait(200ms)
  expect rows(tab) == kept
    and finding(tab) == "The trials were stopped before they found an answer."
  tab.click(strike_this("3.2"))
  wait(1s)
  expect jobs_done(tab) == "1 blow, 0 heats" and ledger(tab)[4] == 24.71

  start_trials(tab)
  tab.type("Obverse depth", "140")
  wait(200ms)
  expect finding(tab) == out_of_date and rows(tab).is_empty()

  find_blank(tab)
  expect finding(tab) == answer("2.4")
  expect rows(tab).has("2.3 mm, 0 of 3 filled, 99%, 100%, 8, 2, 17.76 g, 3.62 g")
  expect rows(tab).has("2.4 mm, 3 of 3 filled, 100%, 100%, 8, 2, 18.53 g, 3.75 g")
}

test "the apprentice stands aside for Find a blank, and his second lesson puts it out of date" {
  set_time_limit(16m)
  tab = open_dark_workshop()
  tab.click("Watch the apprentice")
  wait(2s)
  find_blank(tab)
  expect tab.is_visible("Watch the apprentice") and finding(tab) == answer("1.8")

  tab.click("Watch the apprentice")
  wait(2s)
  expect tab.is_visible("Stop the apprentice") and finding(tab) == answer("1.8")
  expect becomes_true(40s, () => tab.value("Obverse picture") == "ship")
  expect finding(tab) == out_of_date and tab.is_disabled(strike_this("1.8"))
}

test "Strike this works during trials, which go on in a hidden tab" {
  set_time_limit(16m)
  tab = open_with_bare_gold()
  start_trials(tab)
  expect becomes_true(50ms, () => rows(tab).size > 0)
  tab.click(strike_this("3.2"))
  tab.hide()
  wait(1s)
  tab.show()
  wait(20ms)
  expect finding(tab) == answer("0.8") and tab.texts(css(".blank output")) == ["3.2 mm"]
  wait(6s)
  expect faces(tab) == both_full
}

test "the sheet can be put away and brought back, and a reload forgets it" {
  set_time_limit(16m)
  tab = open_with_bare_gold()
  start_trials(tab)
  tab.click("Put the sheet away")
  expect tab.count(css(".sheet")) == 0 and tab.is_visible("Trying…") and tab.is_focused("Sheet")
  tab.click("Stop the trials")
  wait(200ms)
  tab.click("Sheet")
  expect finding(tab).starts_with("The trials were stopped")

  tab.click("Sheet")
  find_blank(tab)
  expect finding(tab) == answer("0.8")
  reload(tab)
  expect tab.count(css(".sheet")) == 0 and not tab.is_visible("Sheet")
}

test "at any width the sheet comes into view, covers none of the bench, and has room for its figures" {
  set_time_limit(16m)
  tab = open_with_bare_gold()
  tab.resize(390, 800)
  find_blank(tab)
  expect tab.bounding_box(css(".finding")).y < 750.0
  tab.click(strike_this("0.8"))
  wait(1s)
  expect tab.bounding_box(css(".large-obverse")).y.round() >= 0.0

  for width in [320, 390, 793, 794, 1280, 1400] {
    tab.resize(width, 800)
    expect not tab.overflows_horizontally(css("html"))
    expect not tab.bounding_box(css(".sheet")).overlaps(tab.bounding_box(css("canvas")))
    expect tab.bounding_box(css(".sheet tbody tr:last-child")).height < 100.0
    for cell in 3..=8 {
      expect not tab.overflows_horizontally(css(".sheet tr:last-child td:nth-child({cell})"))
    }
  }

  tab.resize(1000, 800)
  expect tab.texts(css(".sheet th"))[2..8]
    == ["Obverse", "Reverse", "Blows", "Heats", "Blank", "Rim"]
}

// This is README.md's example.
test "a ship and a wreath need 1.1 mm of gold, which can be struck and trimmed" {
  set_time_limit(16m)
  tab = open_wide_workshop()
  for (face, picture, depth) in [("Obverse", "ship", "120"), ("Reverse", "wreath", "60")] {
    set_field(tab, "{face} picture", picture)
    set_field(tab, "{face} depth", depth)
  }

  tab.click("Gold")
  find_blank(tab)
  expect finding(tab) == answer("1.1")
  expect rows(tab).map(row => row.first_bytes(3)) == ["1.0", "1.1", "1.3", "1.9", "3.2"]
  expect rows(tab)[0].starts_with("1.0 mm, 0 of 3 filled, 99%, 99%,")

  tab.click(strike_this("1.1"))
  wait(10s)
  expect jobs_done(tab) == "4 blows, 1 heat" and faces(tab) == both_full
  expect ledger(tab) == [133.0, 0.6, 13.26, 2.35, 15.61]
  press_at_once(tab, ["Trim"])
  expect jobs_done(tab) == "4 blows, 1 heat" and faces(tab) == both_full
  expect ledger(tab) == [133.0, 0.6, 13.26, 0.0, 2.35, 15.61]
}
