// What Undo does with the visitor's dies, and what the apprentice can't do to them.
import random
import shading { vec2 }
import test_tabs { css, wait }
import ./cell { Face }
import ./die { Die }
import ./engraver { Tip }
import ./helpers {
  begin_carving, color_in, develop, is_blue, is_untouched, jobs_done, open_dark_workshop,
  open_wide_workshop, open_workshop, point_in, press, press_at_once, reload, saved_patterns,
  saved_text, set_field,
}
import ./lessons { lessons }
import ./settings { Choice, Settings }
import ./world { World }
import ./world_helpers { choose, first_visit, run_for, watch_lesson }

fn cut_line(edit world: World, face: Face, y: F32) {
  world.obey(:press(Tip { face, at: vec2(-20, y) }))
  world.obey(:point(Tip { face, at: vec2(20, y) }))
  world.obey(:let_go(0))
}

test "one Undo brings back a depth and lettering that the apprentice replaced" {
  set_time_limit(2m)
  var world = first_visit()
  choose(edit world, :relief(:obverse, 140))
  choose(edit world, :legend(:obverse, "FOR VALOUR"))
  designs = copy world.bench.settings.designs

  world.call_apprentice(true)
  run_for(edit world, 2.0)
  expect world.bench.settings.designs != designs
  world.obey(:undo)
  expect world.bench.settings.designs == designs
}

// A plain account of Undo, from README.md. `made` is the dies as the visitor last made them, and
// `field` is the one that the newest step changed.
data Model { steps: List<List<Die>> = [], made: List<Die>? = none, field: Int? = none }

fn Model.add(edit self, before: List<Die>, field: Int?) {
  if field is none or field != @field { @steps.push(before) }
  @field = field
}

// Fields 0 to 2 are the obverse's, and 3 to 5 the reverse's. The value may be the one that it has.
fn random_choice(edit dice: random.Rng, field: Int) -> Choice {
  face = Face.all[field / 3]
  match field % 3 {
    0 => :motif(face, if dice.below(2) == 0 { :star } else { :plain })
    1 => :relief(face, 100 + 10 * dice.below(3))
    else => :legend(face, "I".repeat(dice.below(3)))
  }
}

test "whatever a visitor and the apprentice do, each Undo brings back just the dies that it should" {
  set_time_limit(8m)
  var dice = random.new(each(1, 2, 3, 4)), world = first_visit(), model = Model {}, field = 0
  for turn in 0..60 {
    before = copy world.bench.shop.dies
    match dice.below(12) {
      0..=3 => {
        if dice.below(2) == 0 { field = dice.below(6) }
        choose(edit world, random_choice(edit dice, field))
        if world.bench.shop.dies != before { model.add(before, field) }
      }
      4 => {
        cut_line(edit world, Face.all[dice.below(2)], F32(turn))
        model.add(before, none)
      }
      5 => {
        world.obey(:clear_cuts)
        if world.bench.shop.dies != before { model.add(before, none) }
      }
      6 | 7 => {
        world.call_apprentice(true)
        model.add(model.made else before, none)
        run_for(edit world, F64(dice.below(4)) * 0.5)
        if dice.below(2) == 0 { world.call_apprentice(false) }
        continue
      }
      8 => world.obey(:strike)
      else => {
        world.obey(:undo)
        model.field = none
        expect world.bench.shop.dies == (model.steps.pop() else before)
          and not world.has_apprentice()
      }
    }

    if world.bench.shop.dies != before { model.made = world.bench.shop.dies }
    expect world.own_dies()?.patterns
      == model.made.map(dies => [dies[0].pattern(), dies[1].pattern()])
    expect world.engraver.can_undo() == not model.steps.is_empty()
    expect world.bench.settings.designs[..] == world.bench.shop.dies.map(die => die.design)
  }
}

test "calling him a second time doesn't put his dies in place of the visitor's" {
  set_time_limit(2m)
  var world = first_visit()
  cut_line(edit world, :reverse, 0)
  mine = copy world.bench.shop.dies
  for is_wanted in [true, false, true] {
    world.call_apprentice(is_wanted)
    run_for(edit world, 0.1)
  }

  expect world.bench.shop.dies != mine
  world.obey(:undo)
  expect world.bench.shop.dies == mine
}

test "Undo takes back lettering, a star and a drag of the depth, each as one step" with test_tabs {
  set_time_limit(8m)
  tab = open_workshop()
  expect tab.is_disabled("Undo")
  for depth in ["110", "120", "130", "140"] {
    tab.type("Obverse depth", depth)
    wait(34ms)
  }

  begin_carving(tab, "Stars")
  point_in(tab, ".large-reverse", 0.0, 81.0)
  tab.pointer_down()
  tab.pointer_up()
  tab.click("Done")
  for letters in 1..=10 {
    tab.type("Obverse lettering", "FOR VALOUR".first_bytes(letters))
    wait(34ms)
  }

  for (depth, has_star) in [("140", true), ("140", false), ("100", false)] {
    tab.click("Undo")
    wait(200ms)
    develop(tab)
    expect tab.value("Obverse lettering") == "LIBERTY AND PLENTY"
    expect tab.value("Obverse depth") == depth
    expect is_blue(color_in(tab, ".large-reverse", 0.0, 81.0)) == has_star
  }

  expect tab.is_disabled("Undo")
}

test "a choice that's made straight after Undo doesn't bring back what was undone" with test_tabs {
  set_time_limit(8m)
  tab = open_dark_workshop()
  tab.type("Obverse picture", "ship")
  wait(34ms)
  tab.click("Undo")
  tab.click("Heavy")
  wait(34ms)
  expect tab.value("Obverse picture") == "portrait" and tab.is_disabled("Undo")
}

test "a gouge that's held still goes on changing the dies that are to be saved" {
  var world = World(Settings { is_engraving: true, tool: :gouge })
  world.obey(:press(Tip { face: :obverse, at: vec2(0, 0) }))
  revision = world.custody.revision
  run_for(edit world, 0.1)
  expect world.custody.revision > revision
}

test "an Undo from his dies to the saved pair counts, even if they look the same" {
  set_time_limit(4m)
  var world = first_visit()
  choose(edit world, :relief(:obverse, 140))
  world.obey(:undo)
  (mine, revision) = (copy world.bench.shop.dies, world.custody.revision)

  // He comes back to those very dies when he's called again in his second lesson.
  world.call_apprentice(true)
  while world.bench.shop.dies == mine { run_for(edit world, 1.0) }
  world.call_apprentice(true)
  while world.bench.shop.dies != mine { run_for(edit world, 1.0) }
  world.obey(:undo)
  expect world.custody.revision > revision and world.own_dies()?.lineage == 0
}

test "one Undo or a reload brings back a visitor's dies, even after the apprentice has carved his own" {
  set_time_limit(4m)
  var world = World(Settings { is_engraving: true })
  choose(edit world, :relief(:obverse, 140))
  choose(edit world, :legend(:obverse, "FOR VALOUR"))
  world.obey(:press(Tip { face: :obverse, at: vec2(10, 0) }))
  world.obey(:point(Tip { face: :obverse, at: vec2(40, 0) }))
  world.obey(:let_go(0))
  dies = copy world.bench.shop.dies

  world.call_apprentice(true)
  revision = world.custody.revision
  for number in 0..lessons.size { watch_lesson(edit world, number) }
  expect world.custody.revision == revision
  expect world.own_dies().map(own => World.resumed(own.patterns).bench.shop.dies) == dies
  world.obey(:undo)
  expect world.bench.shop.dies == dies and not world.has_apprentice()
}

test "Undo takes back the last 100 steps, and what that leaves is saved" with test_tabs {
  set_time_limit(16m)
  tab = open_wide_workshop()
  for number in 1..=101 {
    set_field(
      tab,
      if number % 2 == 1 { "Obverse lettering" } else { "Reverse lettering" },
      "{number}",
    )
  }

  for _ in 0..100 {
    expect tab.is_enabled("Undo")
    press_at_once(tab, ["Undo"])
  }

  expect tab.is_disabled("Undo")
  for _ in 0..2 {
    expect tab.value("Obverse lettering") == "1"
    expect tab.value("Reverse lettering") == "ONE CROWN * 2027"
    reload(tab)
  }
}

test "a blow doesn't end a run of changes to one depth, and Undo leaves its coin" with test_tabs {
  set_time_limit(8m)
  tab = open_wide_workshop()
  set_field(tab, "Obverse depth", "140")
  press(tab, "Strike")
  set_field(tab, "Obverse depth", "160")
  press_at_once(tab, ["Undo"])
  expect tab.value("Obverse depth") == "100" and tab.is_disabled("Undo")
  expect jobs_done(tab) == "1 blow, 0 heats" and tab.is_visible("Strike a new blank")
}

test "clearing the cuts is one step if there are any, and a right click makes none" with test_tabs {
  set_time_limit(8m)
  tab = open_wide_workshop()
  tab.click("Carve the obverse die")
  wait(1s)
  tab.right_click(css(".large-obverse"))
  wait(50ms)
  expect is_untouched(tab)
  press_at_once(tab, ["Clear my cuts"])
  expect is_untouched(tab)

  press_at_once(tab, ["Stars", css(".large-obverse"), css(".large-reverse")])
  with_stars = saved_text(tab)
  expect saved_patterns(tab).map(die => die.dabs.map(dab => dab.tool)) == [[:stars], [:stars]]
  press_at_once(tab, ["Clear my cuts"])
  expect saved_patterns(tab).all(die => die.dabs.is_empty())
  press_at_once(tab, ["Undo"])
  expect saved_text(tab) == with_stars
}
