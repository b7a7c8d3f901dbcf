import random
import test_tabs { BrowserTab, css, wait }
import ./helpers {
  expect_no_control_under, open_dark_workshop, open_wide_workshop, press_at_once, reload, set_field,
}

test grams {
  0    => "0.00 g"
  7    => "0.07 g"
  1805 => "18.05 g"
  3420 => "34.20 g"
}

// The note that's by a face's lettering, as a screen reader is told of it.
fn note(tab: BrowserTab, face: Str) -> Text {
  tab.texts(css(".aside-{face} [role=status]")).join("")
}

test "a note by each lettering names what has no punch, for as long as it's there" with test_tabs {
  set_time_limit(8m)
  tab = open_dark_workshop()
  tab.type("Obverse lettering", "RÉPUBLIQUE D'HAÏTI")
  tab.type("Reverse lettering", "LIBERTÉ & ÉGALITÉ")
  for _ in 0..2 {
    wait(100ms)
    expect (note(tab, "obverse"), note(tab, "reverse"))
      == ("No punch for É ' Ï", "No punch for É &")
    tab.reload()
  }

  wait(100ms)
  set_field(tab, "Obverse lettering", "Republique d-Haiti * 1804.")
  expect (note(tab, "obverse"), note(tab, "reverse")) == ("", "No punch for É &")
  press_at_once(tab, ["Undo"])
  expect note(tab, "obverse") == "No punch for É ' Ï"
}

test "whatever is typed, the note names just what's left off the die, but for spaces"
    with test_tabs {
  set_time_limit(8m)
  tab = open_dark_workshop()

  // The last are an E with its accent typed apart, and a flag, which is two code points.
  keys = "A|z|7|-|.|*| |\u{a0}|é|É|ß|'|<|@|[|`|/|:|王|🪙|E\u{300}|🇭🇹".split('|').list()
  var dice = random.new(1)
  for _ in 0..24 {
    typed = List.filled_by(dice.below(8), _ => keys[dice.below(keys.size)])
    var missing = List<Text>()
    for key in typed {
      is_on_die = border.legend_of(key) == key.upper_ascii()
      if not (is_on_die or key is " " | "\u{a0}" or missing.has(key)) { missing.push(key) }
    }

    face = Face.all[dice.below(2)]
    tab.type("{title_of(face)} lettering", typed.join(""))
    wait(34ms)
    expect note(tab, face.name)
      == if missing.is_empty() { "" } else { "No punch for {missing.join(" ")}" }
  }
}

test "the longest notes cover no control, with the sheet open or on a phone" with test_tabs {
  set_time_limit(16m)
  tab = open_dark_workshop()
  for face in Face.all {
    tab.type("{title_of(face)} lettering", "АБВГДЕЖЗИЙКЛМНОПРСТУФХЦЧШЩЪЫЬЭ")
  }

  press_at_once(tab, ["Find a blank"])
  for (width, height) in [(1400, 860), (390, 844)] {
    tab.resize(width, height)
    expect tab.bounding_boxes(css(".unpunched")).all(box => box.height > 20.0)
    expect_no_control_under(tab, ".unpunched")
  }
}

test "a lettering field takes 30 letters, and no more" with test_tabs {
  set_time_limit(8m)
  tab = open_wide_workshop()
  set_field(tab, "Obverse lettering", "")
  for letter in "ABCDEFGHIJKLMNOPQRSTUVWXYZ012345".chars {
    tab.press_in("Obverse lettering", "{letter}")
    wait(17ms)
  }

  for _ in 0..2 {
    expect tab.value("Obverse lettering") == "ABCDEFGHIJKLMNOPQRSTUVWXYZ0123"
    expect note(tab, "obverse") == ""
    reload(tab)
  }
}
