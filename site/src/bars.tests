import test_tabs { css, open_tab, role, wait }
import ./helpers {
  badges, both_full, faces, jobs_done, ledger, open_dark_workshop, open_workshop, press_at_once,
  refusal_words, set_field, strike_until_full, tray_labels,
}
import ./sound { Ear, Speaker }

with test_tabs

test "Trim silently moves the rim's weight to a line of its own, and a second does nothing"
    with Speaker = Ear {} {
  set_time_limit(8m)
  tab = open_dark_workshop()
  strike_until_full(tab)
  expect jobs_done(tab) == "6 blows, 1 heat" and faces(tab) == both_full
  expect ledger(tab) == [141.0, 1.59, 16.25, 2.36, 18.61]

  for _ in 0..2 {
    press_at_once(tab, ["Trim"])
    expect tab.texts(css(".ledger dt"))[2..]
      == ["Coin", "Squeezed-out rim", "Trimmed-off rim", "Blank"]
    expect ledger(tab) == [140.0, 1.59, 16.25, 0.0, 2.36, 18.61]
    wait(1s)
    expect jobs_done(tab) == "6 blows, 1 heat" and faces(tab) == both_full
    expect Speaker.play.calls.size == 6
  }

  // A new rim is weighed apart from the old one, and a new blank has neither.
  press_at_once(tab, ["Strike"])
  wait(1.5s)
  [_, _, coin, rim, trimmed, blank] = ledger(tab) else panic("the ledger has six figures")
  expect rim > 0.1 and trimmed == 2.36 and (coin + rim + trimmed - blank).abs() < 0.001
  press_at_once(tab, ["New blank"])
  expect ledger(tab) == [100.0, 2.4, 18.6, 0.0, 18.6]
}

test "an unstruck blank has nothing to trim, and doesn't go to the tray for it" {
  set_time_limit(8m)
  tab = open_workshop()
  (words, tray) = (tab.texts(css(".words")), tray_labels(tab))
  press_at_once(tab, ["Trim"])
  expect jobs_done(tab) == "0 blows, 0 heats" and ledger(tab) == [100.0, 2.4, 18.61, 0.0, 18.61]
  expect faces(tab) == "Obverse 0% filled, Reverse 0% filled" and tab.texts(css(".words")) == words
  press_at_once(tab, ["New blank"])
  expect tray_labels(tab) == tray
}

test "a trim waits behind blows and heats, and is no step of Undo" {
  set_time_limit(8m)
  tab = open_dark_workshop()
  press_at_once(tab, ["Strike", "Heat", "Strike", "Trim"])
  expect badges(tab) == ["3 orders waiting"]
  wait(6s)
  expect badges(tab) == [] and jobs_done(tab) == "2 blows, 1 heat"
  expect faces(tab) == "Obverse 45% filled, Reverse 42% filled"
  expect ledger(tab)[1..] == [2.0, 18.53, 0.0, 0.08, 18.61]
  expect tab.is_disabled("Undo") and tab.stored_keys(:local).is_empty()
}

test "a trim is refused while eight orders wait, and counts as one of them" {
  set_time_limit(8m)
  tab = open_dark_workshop()
  (ninth, tenth) = each(("Strike", "Trim"), ("Trim", "Strike"))
  press_at_once(tab, List.filled(8, "Strike") + [ninth])
  expect badges(tab) == ["8 orders waiting"] and not tab.is_visible(refusal_words)
  press_at_once(tab, [tenth])
  expect badges(tab) == ["8 orders waiting"] and tab.is_visible(refusal_words)
}

test "with changed dies the coin on the bench is trimmed, and Undo doesn't bring its rim back" {
  set_time_limit(8m)
  tab = open_dark_workshop()
  strike_until_full(tab)
  tab.type("Obverse depth", "140")
  press_at_once(tab, ["Trim"])
  expect ledger(tab)[2..] == [16.25, 0.0, 2.36, 18.61] and tab.is_visible("Strike a new blank")
  press_at_once(tab, ["Undo"])
  expect tab.value("Obverse depth") == "100" and ledger(tab)[2..] == [16.25, 0.0, 2.36, 18.61]
}

test "the apprentice stands aside for Trim, but not for a T that's typed as lettering" {
  set_time_limit(8m)
  tab = open_dark_workshop()
  press_at_once(tab, ["Watch the apprentice"])
  wait(6s)
  expect tab.is_visible("Stop the apprentice")
  press_at_once(tab, ["Trim"])
  expect tab.is_visible("Watch the apprentice")

  press_at_once(tab, ["Strike"])
  wait(3s)
  figures = ledger(tab)
  expect figures[3] > 0.0
  tab.press_in("Obverse lettering", "t")
  wait(1s)
  expect tab.value("Obverse lettering").has('t') and ledger(tab) == figures
  tab.press_in("Heavy", "t")
  wait(50ms)
  expect ledger(tab)[3] == 0.0
}

test "Trim's tip says that it makes room for more blows" {
  set_time_limit(8m)
  tab = open_tab("/")
  tab.hover("Trim")
  wait(1s)
  expect tab.has_text(role(:tooltip), "makes room for more blows")
}

test "Trim shares a row with Strike, Heat and Undo, at any width and with the sheet open" {
  set_time_limit(8m)
  tab = open_dark_workshop()
  if each(false, true) {
    tab.click("Find a blank")
    set_field(tab, "Obverse depth", "140")
  }

  for width in [320, 353, 390, 545, 570, 640, 961, 1056, 1110, 1280, 1400, 1440, 1490] {
    tab.resize(width, 860)
    expect not tab.overflows_horizontally(css("html"))
    footer = tab.bounding_box(css(".bench > footer"))
    expect not footer.overlaps(tab.bounding_box(css(".lenses")))
    row = tab.bounding_box(css("footer .primary")).y
    for button in ["Heat", "Trim", "Undo"] { expect tab.bounding_box(button).y == row }
    if width > 544 { expect footer.height < 50.0 }
  }
}
