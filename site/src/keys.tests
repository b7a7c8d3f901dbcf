// Working the page by the keys.
import test_tabs { css, open_tab, wait }
import ./helpers {
  badges, color_in, develop, down_the_press, is_blue, is_silver, jobs_done, ledger,
  open_dark_workshop, open_wide_workshop, open_workshop, press_at_once, set_field, shown_dies,
}

with test_tabs

test "the keys strike and heat, except while lettering is being typed" {
  set_time_limit(8m)
  tab = open_tab("/")
  wait(50ms)
  tab.press("n")
  tab.press("s")
  wait(1.5s)
  tab.press("h")
  wait(3s)
  expect jobs_done(tab) == "1 blow, 1 heat"

  tab.type("Obverse lettering", "hush now")
  wait(100ms)
  expect tab.value("Obverse lettering") == "hush now"
  expect jobs_done(tab) == "1 blow, 1 heat"
  expect tab.is_visible("Strike a new blank")
}

test "wherever the focus is, but for a lettering field, each key gives its order and changes no die" {
  set_time_limit(16m)
  tab = open_dark_workshop()
  controls = ":is(button:enabled, input:not(.legend), select, .slot)"
  var tried = Set<Text>()
  for _ in 0..2 * tab.count(css(controls)) {
    tab.press("tab")
    focused = css("{controls}:focus")
    if tab.count(focused) == 0 { continue }
    name = tab.name_of(focused)
    if tried.has(name) { continue }
    tried.add(name)

    // The heat begins, the other two wait behind it, and a new blank cancels them.
    for key in ["h", "s", "t"] { tab.press(key) }
    wait(34ms)
    expect badges(tab) == ["2 orders waiting"]
    tab.press("n")
    wait(34ms)
    expect badges(tab) == [] and tab.is_disabled("Undo")
  }

  expect tried.size == tab.count(css(controls))
}

test "the keys give orders while a picture's list has the focus, and the arrows still choose" {
  set_time_limit(8m)
  tab = open_dark_workshop()
  tab.type("Obverse picture", "owl")
  tab.focus("Obverse picture")
  for key in ["s", "h", "t"] { tab.press(key) }
  wait(5s)
  expect jobs_done(tab) == "1 blow, 1 heat" and tab.value("Obverse picture") == "owl"
  expect ledger(tab)[3] == 0.0

  tab.press("n")
  wait(50ms)
  expect jobs_done(tab) == "0 blows, 0 heats" and tab.value("Obverse picture") == "owl"
  press_at_once(tab, ["Undo"])
  expect tab.value("Obverse picture") == "portrait" and tab.is_disabled("Undo")
  tab.press_in("Obverse picture", "down")
  wait(50ms)
  expect tab.value("Obverse picture") == "owl"
}

test "a key that's held down is one order" {
  set_time_limit(8m)
  tab = open_dark_workshop()
  (key, jobs) =
    each(("s", "1 blow, 0 heats"), ("h", "0 blows, 1 heat"), ("enter", "1 blow, 0 heats"))
  tab.focus("Strike")
  tab.key_down(key)
  for _ in 0..5 {
    wait(100ms)
    tab.key_repeat(key)
  }

  tab.key_up(key)
  wait(6s)
  expect jobs_done(tab) == jobs
}

test "Ctrl+Z that's held down is one Undo" {
  set_time_limit(8m)
  tab = open_wide_workshop()
  set_field(tab, "Obverse depth", "140")
  set_field(tab, "Reverse depth", "120")
  tab.focus("Heavy")
  for key in ["ctrl", "z"] { tab.key_down(key) }
  for _ in 0..3 {
    wait(100ms)
    tab.key_repeat("z")
  }

  for key in ["z", "ctrl"] { tab.key_up(key) }
  wait(50ms)
  expect shown_dies(tab)[1..] == ["140", "70"]
  tab.press("ctrl+z")
  wait(50ms)
  expect shown_dies(tab)[1..] == ["100", "70"] and tab.is_disabled("Undo")
}

test "a die can be carved with the keys alone" {
  set_time_limit(8m)
  tab = open_workshop()
  tab.type("Reverse picture", "plain")
  tab.press_in("Carve the reverse die", "enter")
  tab.press_in("Gouge", "enter")
  tab.press_in("Reverse lettering", "tab")
  expect tab.is_focused(css(".large-reverse"))

  // The tool starts in the middle, and only cuts while Space is down.
  for _ in 0..20 { tab.press("left") }
  tab.key_down("space")
  for _ in 0..15 { tab.press("down") }
  tab.key_up("space")
  for _ in 0..40 { tab.press("right") }

  // Leaving the die lifts the tool too, or no blank would be laid on the new cuts.
  tab.key_down("space")
  wait(300ms)
  tab.press("tab")
  tab.key_up("space")
  wait(500ms)
  develop(tab)
  expect is_blue(color_in(tab, ".small-reverse", 40.0, 15.0))
  expect is_blue(color_in(tab, ".small-reverse", -40.0, 30.0))
  expect is_silver(color_in(tab, ".small-reverse", 0.0, 0.0))
  expect is_silver(color_in(tab, ".small-reverse", 0.0, 30.0))
}

test "the keys move the slice and turn the coin" {
  set_time_limit(8m)
  tab = open_workshop()
  tab.type("Reverse picture", "plain")
  tab.press_in("Obverse lettering", "tab")
  expect tab.is_focused(css(".large-obverse"))
  develop(tab)
  expect down_the_press(tab).any(is_blue)

  // Below the portrait there's no detail to leave a gap.
  for _ in 0..20 { tab.press("down") }
  develop(tab)
  expect not down_the_press(tab).any(is_blue)

  // A half turn brings the bare reverse round, and it goes back once the key is up.
  tab.key_down("right")
  for _ in 0..30 { tab.key_repeat("right") }
  develop(tab)
  expect is_silver(color_in(tab, ".large-obverse", 0.0, 0.0))
  tab.key_up("right")
  wait(5s)
  develop(tab)
  expect is_blue(color_in(tab, ".large-obverse", 0.0, 0.0))
}

test "Tab stops at everything that can be pressed or dragged" {
  set_time_limit(8m)
  tab = open_workshop()
  if each(false, true) { tab.click("Carve the obverse die") }
  controls = ":is(button:enabled, input, select, .slot)"
  var stops = Set<Text>()
  for _ in 0..2 * tab.count(css(controls)) {
    tab.press("tab")
    focused = css("{controls}:focus")
    if tab.count(focused) == 1 {
      stops.add(tab.attribute(focused, "aria-label") else tab.texts(focused)[0])
    }
  }

  expect stops.size == tab.count(css(controls))
}
