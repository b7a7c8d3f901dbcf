import math { pi }
import random
import test_tabs { css, open_tab, role, wait }
import ./helpers {
  begin_carving, both_full, color_in, color_in_tray, contrast_along, count_streaks, develop,
  differs, down_the_press, drag, faces, is_blue, is_gold, is_leather, is_orange, is_silver,
  jobs_done, ledger, open_page, open_wide_workshop, open_workshop, patch_of, pixels_in, play_rounds,
  point_in, press, press_at_once, tray_labels,
}

with test_tabs

test "a blank lies on the bench, with the design that it has yet to take marked on both faces" {
  set_time_limit(8m)
  tab = open_workshop()
  develop(tab)
  for slot in [".large-obverse", ".large-reverse"] {
    expect is_blue(color_in(tab, slot, 0.0, 0.0))
    expect is_silver(color_in(tab, slot, 0.0, 78.0))
    expect is_leather(color_in(tab, slot, 0.0, -104.0))
    expect is_leather(color_in(tab, slot, 100.0, -100.0))
  }
}

test "blows fill the design and harden the metal, heat softens it, and the weights add up" {
  set_time_limit(8m)
  tab = open_workshop()
  expect faces(tab) == "Obverse 0% filled, Reverse 0% filled"
  expect ledger(tab) == [100.0, 2.4, 18.61, 0.0, 18.61]
  expect tab.has_text(css(".words"), "Blue marks each detail")

  tab.click("Heavy")
  press(tab, "Strike", 3)
  [hardness, field, coin, rim, blank] = ledger(tab) else panic("the ledger has five figures")
  expect hardness > 150.0 and field < 2.0 and rim > 0.2
  expect blank == 18.61 and (coin + rim - blank).abs() < 0.001

  press(tab, "Heat")
  expect ledger(tab) == [100.0, field, coin, rim, blank]
  press(tab, "Strike", 3)
  expect jobs_done(tab) == "6 blows, 1 heat"
  expect faces(tab) == both_full
  expect tab.has_text(css(".words"), "Every detail has filled")

  // The marks have gone, and the rim lies where there was bare leather.
  develop(tab)
  for slot in [".large-obverse", ".large-reverse"] {
    expect not is_blue(color_in(tab, slot, 0.0, 0.0))
    expect is_silver(color_in(tab, slot, 0.0, -104.0))
  }

  // The lamp picks out the locks of her hair, and the field below her is smooth.
  expect contrast_along(tab, ".large-obverse", -40.0, -35.0) > 200
  expect contrast_along(tab, ".large-obverse", -10.0, 80.0) < 90
}

test "each of the coin's figures stands beside its own name" {
  set_time_limit(8m)
  tab = open_page()
  tab.click("Stop the apprentice")
  wait(50ms)
  expect faces(tab) == "Obverse 70% filled, Reverse 66% filled"
  expect tab.texts(css(".ledger dt")) == ["Hardness", "Field", "Coin", "Squeezed-out rim", "Blank"]
  expect tab.texts(css(".ledger dd")) == ["159%", "1.91 mm", "18.25 g", "0.28 g", "18.53 g"]
  expect tab.has_text(css(".words"), "Most of what's left is where both dies are deep")
}

test "the page doesn't call a new blank full because the last coin was" {
  set_time_limit(8m)
  tab = open_page()
  press(tab, "Heat")
  press(tab, "Strike", 3)
  expect tab.has_text(css(".words"), "Every detail has filled")

  tab.type("Obverse depth", "180")
  tab.click("Strike a new blank")
  wait(50ms)
  expect faces(tab) == "Obverse 0% filled, Reverse 0% filled"
  expect jobs_done(tab) == "0 blows, 0 heats"
  expect tab.has_text(css(".words"), "Blue marks each detail")
}

test "the blank can be another metal and another thickness" {
  set_time_limit(8m)
  tab = open_workshop()
  tab.click("Gold")
  tab.type("Thickness", "12")
  develop(tab)
  expect tab.texts(css(".blank output")) == ["1.2 mm"]
  expect ledger(tab)[1] == 1.2 and 16.8 < ledger(tab)[4] < 17.3
  field = color_in(tab, ".large-obverse", 0.0, 80.0)
  expect field.r > field.g > field.b + 30
}

test "a die is the mirror image of its face, and each is recut by its own fields" {
  set_time_limit(8m)
  tab = open_workshop()
  develop(tab)
  (knot, ahead) =
    (patch_of(tab, ".small-obverse", 56.0, 6.0), patch_of(tab, ".small-obverse", -58.0, 6.0))
  (owl, letter) =
    (patch_of(tab, ".small-reverse", 13.0, -33.0), patch_of(tab, ".small-reverse", 0.0, -79.0))

  tab.type("Obverse picture", "plain")
  tab.type("Reverse lettering", "I")
  develop(tab)
  expect differs(patch_of(tab, ".small-obverse", 56.0, 6.0), knot)
  expect not differs(patch_of(tab, ".small-obverse", -58.0, 6.0), ahead)
  expect not differs(patch_of(tab, ".small-reverse", 13.0, -33.0), owl)
  expect not is_blue(color_in(tab, ".large-obverse", 0.0, 0.0))
  expect differs(patch_of(tab, ".small-reverse", 0.0, -79.0), letter)
}

test "dragging turns the coin over, and it glows in the fire" {
  set_time_limit(8m)
  tab = open_workshop()
  tab.type("Reverse picture", "plain")

  // A quarter turn shows the coin's edge, and a half turn brings the bare reverse round.
  drag(tab, ".large-obverse", (-100.0, 0.0), (0.0, 0.0))
  develop(tab)
  expect is_leather(color_in(tab, ".large-obverse", -50.0, 0.0))
  expect [-7.0, 7.0].all(x => color_in(tab, ".large-obverse", x, -40.0).b > 35)
  point_in(tab, ".large-obverse", 93.0, 0.0)
  develop(tab)
  expect is_silver(color_in(tab, ".large-obverse", 0.0, 0.0))
  expect is_blue(color_in(tab, ".large-reverse", 0.0, 0.0))

  tab.pointer_up()
  tab.click("Heat")
  wait(1.4s)
  develop(tab)
  hot = color_in(tab, ".large-obverse", 0.0, 0.0)
  expect hot.r > 170 and hot.b < 100
  expect color_in(tab, ".large-obverse", 0.0, -102.0).r > 100
}

test "a coin that's held turned over has each face's name and figure with that face" {
  set_time_limit(8m)
  tab = open_page()
  tab.click("Stop the apprentice")
  drag(tab, ".large-obverse", (-100.0, 0.0), (93.0, 0.0))
  wait(50ms)
  expect faces(tab) == "Reverse 66% filled, Obverse 70% filled"
}

test "however far the coin is turned, each caption names the face that's drawn with it" {
  set_time_limit(8m)
  tab = open_workshop()
  tab.type("Reverse picture", "plain")
  point_in(tab, ".large-obverse", 0.0, 0.0)
  tab.pointer_down()
  var dice = random.new(1)
  for half_turns in -1..=2 {
    // A drag of 60 units turns it by a radian. It's kept off its edge, where no face shows.
    point_in(tab, ".large-obverse", (F64(half_turns) * pi + dice.float() * 1.6 - 0.8) * 60.0, 0.0)
    develop(tab)
    for k, slot in [".large-obverse", ".large-reverse"] {
      has_portrait = is_blue(color_in(tab, slot, 0.0, 0.0))
      expect faces(tab).split_text(", ").list()[k].starts_with("Obverse") == has_portrait
    }
  }
}

test "a cut in a die shows there, and comes out mirrored on the coin" {
  set_time_limit(8m)
  tab = open_workshop()
  tab.click("Carve the reverse die")
  tab.click("Gouge")
  wait(50ms)
  expect tab.is_disabled("Undo")
  tab.type("Reverse picture", "plain")
  wait(500ms)
  develop(tab)
  uncut = patch_of(tab, ".large-reverse", -47.0, 0.0)
  expect is_silver(color_in(tab, ".small-reverse", 40.0, 0.0))

  drag(tab, ".large-reverse", (-40.0, -20.0), (-40.0, 20.0))
  wait(200ms)
  develop(tab)
  ring = color_in(tab, ".large-reverse", -25.0, 20.0)
  expect ring.r > ring.b + 60

  tab.pointer_up()
  develop(tab)
  expect differs(patch_of(tab, ".large-reverse", -47.0, 0.0), uncut)
  expect is_blue(color_in(tab, ".small-reverse", 40.0, 0.0))
  expect is_silver(color_in(tab, ".small-reverse", -40.0, 0.0))

  tab.click("Undo")
  tab.click("Done")
  wait(500ms)
  develop(tab)
  expect is_silver(color_in(tab, ".large-reverse", 40.0, 0.0))
  expect is_blue(color_in(tab, ".large-obverse", 0.0, 0.0))
}

test "a second finger on a die neither drags the tool to itself nor lifts it" {
  set_time_limit(8m)
  tab = open_workshop()
  tab.type("Reverse picture", "plain")
  begin_carving(tab, "Gouge")
  die = css(".large-reverse")
  (left, top) = pixels_in(tab, ".large-reverse", -45.0, -30.0)
  (right, bottom) = pixels_in(tab, ".large-reverse", 45.0, 30.0)
  tab.finger_down(die, left, top)
  tab.finger_down(die, right, top, finger: 2)
  tab.finger_move(die, left, top + 4.0)
  tab.finger_move(die, right, top + 4.0, finger: 2)
  tab.finger_up(finger: 2)
  tab.finger_move(die, left, bottom)
  tab.finger_up()
  tab.click("Done")
  wait(500ms)
  develop(tab)
  expect is_silver(color_in(tab, ".large-reverse", 0.0, -30.0))
  expect is_blue(color_in(tab, ".large-reverse", 45.0, 10.0))
}

test "streaks show during a blow, and afterward the lenses show pressure and hardness" {
  set_time_limit(8m)
  tab = open_workshop()
  tab.click("Bare")
  develop(tab)
  expect is_silver(color_in(tab, ".large-obverse", 0.0, 0.0))
  expect count_streaks(tab) == 0

  tab.click("Strike")
  wait(900ms)
  develop(tab)
  expect count_streaks(tab) > 0

  wait(1s)
  press(tab, "Strike", 2)
  tab.click("Pressure")
  develop(tab)
  (middle, edge) =
    (color_in(tab, ".large-obverse", 0.0, 10.0), color_in(tab, ".large-obverse", 0.0, -96.0))
  expect is_orange(middle) and edge.b > 2 * edge.g

  // The metal that has flowed most is near the edge, and heat takes its hardness away.
  tab.click("Hardness")
  develop(tab)
  expect is_orange(color_in(tab, ".large-obverse", 0.0, 85.0))
  press(tab, "Heat")
  develop(tab)
  expect not is_orange(color_in(tab, ".large-obverse", 0.0, 85.0))
}

test "the section shows the metal, the gaps where it's sliced, and the hammer" {
  set_time_limit(8m)
  tab = open_workshop()
  tab.click("Gold")
  tab.type("Reverse picture", "plain")
  tab.type("Thickness", "30")
  develop(tab)
  thick = down_the_press(tab)
  (some(gap), some(metal)) =
    (thick.find_last_where(is_blue), thick.find_where(is_gold)) else panic("no coin")
  expect gap + 1 == metal or gap + 2 == metal

  // Below the portrait there's no detail to leave a gap.
  tab.type("Thickness", "10")
  point_in(tab, ".large-obverse", 0.0, 80.0)
  develop(tab)
  thin = down_the_press(tab)
  expect (thick.count(is_gold) - 3 * thin.count(is_gold)).abs() <= 3
  expect not thin.any(is_blue)

  // The hammer's head hovers over the die, and is drawn back before a blow.
  expect not is_leather(thin[9])
  tab.click("Heavy")
  tab.click("Strike")
  wait(250ms)
  develop(tab)
  expect is_leather(down_the_press(tab)[9])
}

test "in the section the reverse lies underneath and mirrored, and pointers show where it's cut" {
  set_time_limit(8m)
  tab = open_workshop()
  tab.click("Gold")
  tab.type("Obverse picture", "plain")
  tab.type("Reverse picture", "portrait")
  point_in(tab, ".large-obverse", 0.0, 6.0)
  develop(tab)

  // Her knot of hair is on the left of the reverse, so it's on the right when seen from above.
  knot = down_the_press(tab, across: 0.7)
  expect (knot.find_where(is_blue) else 0) > (knot.find_last_where(is_gold) else 99)
  expect not down_the_press(tab, across: 0.3).any(is_blue)
  expect List.filled_by(14, k => color_in(tab, ".large-obverse", 116.0, F64(k))).any(is_gold)
}

test "Field, the slice and the edge all show the thickness at which the metal stopped the dies" {
  set_time_limit(32m)
  tab = open_page()
  tab.click("Gold")
  play_rounds(tab, 4)
  press(tab, "Strike", 6)
  expect ledger(tab)[1..] == [1.42, 26.25, 7.95, 34.2]
  expect faces(tab) == both_full

  // This slice is through the bare fields, and the colors down it are 0.142 mm apart.
  point_in(tab, ".large-obverse", 0.0, 80.0)
  develop(tab)
  expect down_the_press(tab).count(is_gold) == 10

  play_rounds(tab, 2)
  develop(tab)
  expect ledger(tab)[1] == 1.42 and down_the_press(tab).count(is_gold) == 10

  // The lens turns the face violet, and leaves the edge gold. 1.42 mm is 8.9 of a design's units.
  tab.click("Hardness")
  drag(tab, ".large-obverse", (-100.0, 0.0), (-6.0, 0.0))
  develop(tab)
  across = List.filled_by(40, k => color_in(tab, ".large-obverse", F64(-k), -20.0))
  expect 8 <= across.count(color => color.g > 2 * color.b) <= 9
}

test "dies that are too deep for their blank stop with blue showing, and the advice says so" {
  set_time_limit(32m)
  tab = open_page()
  tab.click("New blank")
  tab.type("Obverse depth", "180")
  tab.type("Reverse depth", "180")
  play_rounds(tab, 6)
  expect ledger(tab)[1] == 1.28
  expect tab.has_text(css(".words"), "The dies can close no further")
  expect tab.has_text(css(".words"), "Try shallower dies")

  develop(tab)
  expect is_blue(color_in(tab, ".large-obverse", 0.0, -25.0))
  expect is_blue(color_in(tab, ".large-reverse", 0.0, -25.0))
  expect down_the_press(tab).any(is_blue)
}

test "a struck coin goes to the tray, and everything comes back after the GPU is lost" {
  set_time_limit(8m)
  tab = open_page()
  develop(tab)
  expect tray_labels(tab) == [] and is_leather(color_in_tray(tab))

  tab.click("Gold")
  press(tab, "Strike")
  expect faces(tab).ends_with(", Reverse 28% filled")
  tab.click("New blank")
  tab.click("Bare")
  wait(50ms)
  tab.click("New blank")
  tab.lose_gpu(missing_for: 1s)

  // A coin in the tray is only drawn once, so the GPU has to be drawing when it comes back.
  tab.set_frame_rate(2)
  tab.set_gpu_drawing(true)
  wait(3s)
  expect tray_labels(tab) == ["2.4 mm, 28%", "2.4 mm, 66%"]
  expect is_gold(color_in_tray(tab)) and is_silver(color_in_tray(tab, older: 1.0))
  expect is_gold(color_in(tab, ".large-obverse", 0.0, 0.0))
}

test "a blank that's heated but never struck doesn't go to the tray" {
  set_time_limit(8m)
  tab = open_wide_workshop()
  press(tab, "Heat")
  expect jobs_done(tab) == "0 blows, 1 heat"
  expect faces(tab) == "Obverse 0% filled, Reverse 0% filled"
  expect ledger(tab)[..3] == [100.0, 2.4, 18.61]
  press_at_once(tab, ["New blank"])
  expect tray_labels(tab) == ["2.4 mm, 66%"]
}

test "the bench is still there after the GPU is lost and found while the tab is hidden" {
  set_time_limit(8m)
  tab = open_page()
  tab.click("Stop the apprentice")
  tab.hide()
  tab.lose_gpu(missing_for: 1s)
  wait(5s)
  tab.show()
  press(tab, "Strike")
  expect jobs_done(tab) == "4 blows, 0 heats"
}

test "whenever the GPU goes, and whenever the tab is hidden, the same coin is drawn afterward" {
  set_time_limit(8m)
  tab = open_workshop()
  tab.click("Gold")
  tab.set_frame_rate(2)
  var dice = random.new(1)
  for _ in 0..8 {
    // The GPU goes at some moment of these six seconds, and the tab is hidden for some of them.
    (lost, hidden, shown) = (dice.below(3), dice.below(3), 3 + dice.below(4))
    for second in 0..=6 {
      if second == hidden { tab.hide() }
      if second == lost { tab.lose_gpu(missing_for: 1s * dice.below(3)) }
      if second == shown { tab.show() }
      wait(1s)
    }

    tab.set_gpu_drawing(true)
    wait(1s)
    tab.set_gpu_drawing(false)
    expect is_blue(color_in(tab, ".large-obverse", 0.0, 0.0))
    expect is_gold(color_in(tab, ".large-obverse", 0.0, 80.0))
  }
}

test "on a phone nothing spills sideways, and the picture follows the layout" {
  set_time_limit(8m)
  tab = open_workshop()
  tab.resize(390, 800)
  develop(tab)
  expect not tab.overflows_horizontally(css("html"))
  expect tab.bounding_box("Strike").y < 700.0
  expect is_blue(color_in(tab, ".large-reverse", 0.0, 0.0))
  expect is_leather(color_in(tab, ".large-reverse", 100.0, -100.0))
}

test "the hammer keeps clear of the captions, at rest and when it's drawn back" {
  set_time_limit(8m)
  tab = open_workshop()
  tab.resize(1400, 860)
  if each(false, true) {
    tab.type("Thickness", "32")
    for button in ["Heavy", "Strike"] { tab.click(button) }
    wait(250ms)
  }

  develop(tab)
  for box in tab.bounding_boxes(css("figcaption")) {
    for x in 0..=12 {
      for y in 0..=2 {
        (left, top) = (box.x + box.width * F64(x) / 12.0, box.y + box.height * F64(y) / 3.0)
        expect is_leather(tab.color_at(css("canvas"), left, top))
      }
    }
  }
}

test "a browser with no GPU is told so" {
  tab = open_tab("/")
  wait(100ms)
  expect tab.texts(role(:alert)) == ["This page needs WebGPU."]
}
