// Which dies are saved, and what the page says of those that aren't, whatever a visitor does.
import json
import random
import test_tabs {
  BoundingBox, BrowserTab, becomes_true, css, open_blank_tab, open_tab, role, wait,
}
import ./die { Design }
import ./helpers {
  answer, badges, begin_carving, color_in, develop, drag, expect_no_control_under, find_blank,
  finding, is_blue, is_notice_shown, is_silver, jobs_done, ledger, open_dark_workshop,
  open_wide_workshop, open_workshop, press, press_at_once, reload, rows, saved_patterns, saved_text,
  set_field, shown_dies, tray_labels, unsaved_words,
}

with test_tabs

fn design_of(tab: BrowserTab, face: Str) -> List<Text> {
  ["picture", "depth", "lettering"].map(field => tab.value("{face} {field}"))
}

// Makes the obverse 140% and FOR VALOUR, and gouges a line across the foot of the reverse.
fn make_dies(tab: BrowserTab) {
  tab.type("Obverse depth", "140")
  tab.type("Obverse lettering", "FOR VALOUR")
  begin_carving(tab, "Gouge")
  drag(tab, ".large-reverse", (-40.0, 80.0), (40.0, 80.0))
  tab.pointer_up()
  tab.click("Done")
  wait(50ms)
}

const my_obverse: List<Text> = ["portrait", "140", "FOR VALOUR"]

test "a reload brings back both dies, over a new blank and with nothing else" {
  set_time_limit(8m)
  tab = open_workshop()
  make_dies(tab)
  tab.click("Gold")
  tab.type("Thickness", "12")
  press(tab, "Strike")
  reload(tab)
  expect design_of(tab, "Obverse") == my_obverse
  expect design_of(tab, "Reverse") == ["owl", "70", "ONE CROWN * 2027"]
  expect jobs_done(tab) == "0 blows, 0 heats" and ledger(tab)[1] == 2.4
  expect tab.attribute("Silver", "aria-pressed") == "true" and tray_labels(tab) == []
  expect tab.is_disabled("Undo") and tab.is_visible("Watch the apprentice")
  expect tab.count(css(".notice")) == 0

  develop(tab)
  expect is_blue(color_in(tab, ".large-reverse", 0.0, 80.0))
  expect is_silver(color_in(tab, ".large-obverse", 0.0, 80.0))
}

test "the apprentice never writes over the saved dies, and an Undo or a reload brings them back" {
  set_time_limit(8m)
  tab = open_dark_workshop()
  make_dies(tab)
  mine = saved_text(tab)
  for button in ["Watch the apprentice", "Stop the apprentice", "Watch the apprentice"] {
    tab.click(button)
    wait(1s)
  }

  expect design_of(tab, "Obverse") != my_obverse and saved_text(tab) == mine
  if each(true, false) { tab.click("Undo") } else { tab.reload() }
  wait(100ms)
  expect design_of(tab, "Obverse") == my_obverse and saved_text(tab) == mine
  expect tab.is_visible("Watch the apprentice")
}

// Letters the obverse MINE and cuts a line in it, and then stops the apprentice after two seconds.
fn open_on_his_dies() -> BrowserTab {
  tab = open_dark_workshop()
  set_field(tab, "Obverse lettering", "MINE")
  tab.click("Carve the obverse die")
  tab.focus(css(".large-obverse"))
  tab.key_down("space")
  for _ in 0..5 { tab.press("left") }
  tab.key_up("space")
  press_at_once(tab, ["Done", "Watch the apprentice"])
  wait(2s)
  press_at_once(tab, ["Stop the apprentice"])
  tab
}

test "a change to the apprentice's dies can be struck, and leaves the saved ones alone" {
  set_time_limit(8m)
  tab = open_on_his_dies()
  expect not is_notice_shown(tab)
  set_field(tab, "Reverse depth", "120")
  expect tab.texts(role(:alert)).has(unsaved_words)
  press(tab, "Strike a new blank")
  expect jobs_done(tab) == "1 blow, 0 heats" and tab.value("Reverse depth") == "120"
  reload(tab)
  expect shown_dies(tab) == ["MINE", "100", "70"]
  expect saved_patterns(tab)[0].dabs.size == 17 and not is_notice_shown(tab)
}

test "the notice stays until Undo brings back the saved pair, whose changes are saved again" {
  set_time_limit(8m)
  tab = open_on_his_dies()
  set_field(tab, "Reverse depth", "120")
  press_at_once(tab, ["Undo"])
  expect shown_dies(tab) == ["LIBERTY AND PLENTY", "100", "70"] and is_notice_shown(tab)
  press_at_once(tab, ["Undo"])
  expect shown_dies(tab) == ["MINE", "100", "70"] and not is_notice_shown(tab)
  set_field(tab, "Obverse depth", "140")
  reload(tab)
  expect shown_dies(tab) == ["MINE", "140", "70"] and saved_patterns(tab)[0].dabs.size == 17
}

test "Save these instead makes them the saved pair, and leaves the coin, the orders and Undo alone" {
  set_time_limit(8m)
  tab = open_on_his_dies()
  set_field(tab, "Reverse depth", "120")
  wait(2s)  // His last blow ends.
  press_at_once(tab, ["Strike a new blank", "Heat", "Heat"])
  figures = ledger(tab)
  press_at_once(tab, ["Save these instead"])
  expect not is_notice_shown(tab) and saved_patterns(tab)[1].design.relief == 120
  expect ledger(tab) == figures and badges(tab) == ["2 orders waiting"]

  set_field(tab, "Obverse depth", "60")
  if each(false, true) {
    reload(tab)
    expect shown_dies(tab) == ["LIBERTY AND PLENTY", "60", "120"]
    expect saved_patterns(tab)[0].dabs.is_empty()
  } else {
    press_at_once(tab, ["Undo", "Undo"])
    expect shown_dies(tab) == ["LIBERTY AND PLENTY", "100", "70"] and not is_notice_shown(tab)
    expect saved_patterns(tab)[1].design.relief == 70
  }
}

test "dies that aren't saved can be tried, and Save these instead leaves their sheet good" {
  set_time_limit(16m)
  tab = open_wide_workshop()
  set_field(tab, "Obverse lettering", "MINE")
  tab.click("Watch the apprentice")
  wait(2s)
  press_at_once(tab, ["Stop the apprentice"])
  set_field(tab, "Reverse depth", "120")
  find_blank(tab)
  found = rows(tab)
  expect is_notice_shown(tab) and found.size == 6 and finding(tab) == answer("2.4")
  expect found.has("2.3 mm, 1 of 3 filled, 99%, 99%, 8, 2, 17.83 g, 3.68 g")

  press_at_once(tab, ["Save these instead"])
  expect not is_notice_shown(tab) and rows(tab) == found and finding(tab) == answer("2.4")
  expect tab.count(css(".sheet td button:enabled")) == 6
}

test "with no readable pair saved, a change to the apprentice's dies is saved with no notice" {
  set_time_limit(8m)
  tab = open_dark_workshop()
  set_field(tab, "Obverse depth", "140")
  press_at_once(tab, ["Watch the apprentice"])
  tab.store(:local, "dies", each(none, some("nonsense")))
  wait(1s)
  set_field(tab, "Reverse depth", "120")
  expect not is_notice_shown(tab)
    and saved_patterns(tab).map(die => die.design.relief) == [100, 120]
}

test "his dies don't become the saved pair by being changed to look like it" {
  set_time_limit(8m)
  tab = open_dark_workshop()
  set_field(tab, "Obverse depth", "140")
  press_at_once(tab, ["Watch the apprentice"])
  for (field, depth) in [("Obverse", "130"), ("Obverse", "140"), ("Reverse", "120")] {
    set_field(tab, "{field} depth", depth)
    expect is_notice_shown(tab)
  }

  for is_mine in [false, false, true] {
    press_at_once(tab, ["Undo"])
    expect is_notice_shown(tab) != is_mine
    expect saved_patterns(tab).map(die => die.design.relief) == [140, 70]
  }
}

test "if storage is too full for Save these instead, the page says so and the next change is saved" {
  set_time_limit(8m)
  tab = open_on_his_dies()
  set_field(tab, "Reverse depth", "120")
  tab.set_storage_full(true)
  press_at_once(tab, ["Save these instead"])
  expect tab.texts(css(".notice")) == ["The dies couldn't be saved in this browser."]
  expect not is_notice_shown(tab) and saved_patterns(tab)[0].design.legend == "MINE"

  tab.set_storage_full(false)
  set_field(tab, "Reverse depth", "130")
  expect tab.count(css(".notice")) == 0 and saved_patterns(tab)[1].design.relief == 130
}

test "the notice covers no control and moves no die, with the sheet open or on a phone" {
  set_time_limit(16m)
  tab = open_on_his_dies()
  press_at_once(tab, ["Find a blank"])
  sizes = [(1400, 860), (961, 700), (700, 900), (390, 844), (320, 568)]
  var places = List<BoundingBox>()
  for is_shown in [false, true] {
    if is_shown { set_field(tab, "Reverse depth", "120") }
    var k = 0
    for button in ["Carve the obverse die", "Done"] {
      press_at_once(tab, [button])
      for (width, height) in sizes {
        tab.resize(width, height)
        top = tab.bounding_box(css(".bench")).y
        die = tab.bounding_box(css(".large-reverse"))
        place = BoundingBox { ..die, y: (die.y - top).round() }
        if not is_shown {
          places.push(place)
          continue
        }

        expect place == places[k]
        k += 1
        expect_no_control_under(tab, ".unsaved")
      }
    }
  }
}

test "on a phone, a swipe over the die of his fifth lesson leaves the saved ones alone" {
  set_time_limit(16m)
  tab = open_dark_workshop()
  tab.resize(390, 844)
  set_field(tab, "Obverse lettering", "MINE")
  tab.click("Watch the apprentice")
  tab.set_frame_rate(24)
  expect becomes_true(2m, () => tab.is_visible("Done"))

  // A touch just as he brings them forward isn't even a change.
  tab.tap(css(".large-reverse"))
  wait(1s)
  expect tab.is_visible("Stop the apprentice")
  tab.finger_down(css(".large-reverse"), 150.0, 200.0)
  tab.finger_move(css(".large-reverse"), 150.0, 50.0)
  tab.finger_up()
  wait(100ms)
  expect is_notice_shown(tab)
  reload(tab)
  expect tab.value("Obverse lettering") == "MINE" and saved_patterns(tab)[1].dabs.is_empty()
}

test "a visitor who has changed no die finds the apprentice at his first coin again" {
  set_time_limit(8m)
  tab = open_dark_workshop()
  tab.click("Gold")
  tab.click("Watch the apprentice")
  wait(2s)
  reload(tab)
  expect jobs_done(tab) == "3 blows, 0 heats"
  expect tab.is_visible("Stop the apprentice") and saved_text(tab) is none

  set_field(tab, "Reverse depth", "120")
  expect not is_notice_shown(tab) and saved_patterns(tab)[1].design.relief == 120
}

test "an Undo is saved, and so is a stroke that hasn't ended" {
  set_time_limit(8m)
  tab = open_dark_workshop()
  set_field(tab, "Obverse depth", "140")
  tab.click("Undo")
  wait(50ms)
  reload(tab)
  expect tab.value("Obverse depth") == "100" and tab.is_visible("Watch the apprentice")

  begin_carving(tab, "Graver")
  drag(tab, ".large-reverse", (-30.0, 0.0), (30.3, 0.0))
  wait(1.1s)
  expect saved_patterns(tab)[1].dabs.size == 101
}

fn dies_in_new_tab() -> List<Text> {
  tab = open_tab("/")
  wait(100ms)
  dies = shown_dies(tab)
  tab.close()
  dies
}

test "a tab that another has overtaken doesn't save its dies, until the visitor says so" {
  set_time_limit(16m)
  (first, second) = (open_dark_workshop(), open_dark_workshop())
  set_field(first, "Obverse lettering", "MINE")
  set_field(second, "Reverse depth", "120")
  press_at_once(second, ["Undo"])
  expect dies_in_new_tab() == ["MINE", "100", "70"] and is_notice_shown(second)

  set_field(first, "Obverse depth", "140")
  expect not is_notice_shown(first) and saved_patterns(first)[0].design.relief == 140
  set_field(second, "Reverse depth", "120")
  press_at_once(second, ["Save these instead"])
  expect dies_in_new_tab() == ["LIBERTY AND PLENTY", "100", "120"] and not is_notice_shown(second)

  expect not is_notice_shown(first)
  set_field(first, "Obverse depth", "150")
  expect is_notice_shown(first)
  reload(first)
  expect shown_dies(first) == ["LIBERTY AND PLENTY", "100", "120"]
}

test "an overtaken tab saves again once Undo brings back the very dies that are saved" {
  set_time_limit(16m)
  (first, second) = (open_dark_workshop(), open_dark_workshop())
  set_field(first, "Obverse depth", "140")

  // Passing through them on the way to others doesn't count.
  for depth in ["140", "150"] { set_field(second, "Obverse depth", depth) }
  expect is_notice_shown(second) and saved_patterns(second)[0].design.relief == 140

  for tab in [first, second] { press_at_once(tab, ["Undo"]) }
  expect not is_notice_shown(second)
  set_field(second, "Reverse depth", "120")
  expect not is_notice_shown(second) and saved_patterns(second)[1].design.relief == 120
}

test "a tab doesn't write over a save that it never heard of, even after one of its own has failed" {
  set_time_limit(8m)
  tab = open_dark_workshop()
  set_field(tab, "Obverse lettering", "MINE")
  newer = (saved_text(tab) else "").replace("MINE", "NEWER")
  if each(false, true) {
    tab.set_storage_full(true)
    set_field(tab, "Obverse depth", "140")
    tab.set_storage_full(false)
  }

  tab.store(:local, "dies", newer, is_heard: false)
  set_field(tab, "Reverse depth", "120")
  expect is_notice_shown(tab) and saved_text(tab) == newer
  press_at_once(tab, ["Save these instead"])
  expect saved_patterns(tab)[1].design.relief == 120 and tab.count(css(".notice, .unsaved")) == 0
}

test "a browser that won't keep the dies is told of, and the bench goes on working" {
  set_time_limit(8m)
  tab = open_dark_workshop()
  tab.set_storage_full(true)
  set_field(tab, "Obverse depth", "140")
  press(tab, "Strike")
  expect tab.texts(css(".notice")) == ["The dies couldn't be saved in this browser."]
  expect jobs_done(tab) == "1 blow, 0 heats"

  tab.set_storage_full(false)
  set_field(tab, "Obverse depth", "150")
  expect tab.count(css(".notice")) == 0
}

test "saved dies that can't be read are told of, and the page opens on the apprentice" {
  set_time_limit(8m)
  tab = open_dark_workshop()
  tab.store(:local, "dies", each("nonsense", "\{}", "null", ""))
  reload(tab)
  expect tab.texts(css(".notice")) == ["The saved dies couldn't be read."]
  expect jobs_done(tab) == "3 blows, 0 heats"
  expect tab.is_visible("Stop the apprentice")

  set_field(tab, "Obverse depth", "140")
  expect tab.count(css(".notice")) == 0
}

// The dies are told apart by what `shown_dies` reads of them.
type Dies = List<Text>

fn stored_dies(tab: BrowserTab) -> Dies {
  patterns = saved_patterns(tab)
  [patterns[0].design.legend, "{patterns[0].design.relief}", "{patterns[1].design.relief}"]
}

// A plain account of saving, from README.md. `source` is the saved pair that some dies came from.
data Traced { dies: Dies, source: Dies? }

// `own` is the dies that the visitor last made, and `field` is the one that the newest step
// changed.
data Model {
  bench: Traced,
  own: Traced,
  steps: List<Traced> = [],
  field: Text = "",
  has_notice: Bool = false,
}

fn Model.change(edit self, field: Str, dies: Dies) {
  if field != @field { @steps.push(@bench) }
  (@bench.dies, @field) = (dies, field)
}

fn Model.watch(edit self, his: Dies) {
  @steps.push(@own)
  @field = ""
  if his != @bench.dies { @bench = Traced { dies: his, source: none } }
}

fn Model.undo(edit self, saved: Dies) {
  step = @steps.pop() else panic("there's a step to undo")
  has_come_from_saved = @bench.source == saved or step.dies == saved
  @bench = if has_come_from_saved { Traced { ..step, source: saved } } else { step }
  @field = ""
}

// The dies on the bench are now the visitor's, and replace the saved pair if they came from it.
// Returns the pair that's saved afterward.
fn Model.save(edit self, saved: Dies) -> Dies {
  @has_notice = @bench.source != saved
  if not @has_notice { @bench.source = @bench.dies }
  @own = @bench
  if @has_notice { saved } else { @bench.dies }
}

// The visitor does one thing in a tab. Returns the pair that should be saved afterward.
fn act(tab: BrowserTab, edit model: Model, edit dice: random.Rng, turn: Int, saved: Dies) -> Dies {
  before = model.bench.dies
  match dice.below(10) {
    0..=2 => {
      (field, value) = if dice.below(2) == 0 {
        ("Obverse lettering", "{turn}")
      } else {
        ("Reverse depth", if before[2] == "120" { "130" } else { "120" })
      }

      set_field(tab, field, value)
      model.change(field, shown_dies(tab))
    }
    3 | 4 => {
      press_at_once(tab, ["Watch the apprentice"])
      expect not is_notice_shown(tab)
      press_at_once(tab, ["Stop the apprentice"])
      model.watch(shown_dies(tab))
      return saved
    }
    5 | 6 if model.has_notice => {
      press_at_once(tab, ["Save these instead"])
      model.bench.source = saved
    }
    else => {
      if model.steps.is_empty() { return saved }
      press_at_once(tab, ["Undo"])
      model.undo(saved)
      if model.bench.dies == before { return saved }
    }
  }

  model.save(saved)
}

test "only dies that came from the saved pair replace it unasked, and the page tells of any others" {
  set_time_limit(16m)
  (seed, tab_count) = each((1, 1), (2, 1), (3, 2), (4, 2))
  tabs = List.filled_by(tab_count, _ => open_blank_tab())
  mine = Pattern { design: Design { motif: :star, legend: "MINE" } }
  tabs[0].store(:local, "dies", json.encode(SavedDies.of([mine, mine])))
  for tab in tabs { tab.visit("/") }
  wait(100ms)

  var saved = stored_dies(tabs[0]), dice = random.new(seed)
  opened = Traced { dies: saved, source: saved }
  var models = List.filled(tab_count, Model { bench: opened, own: opened })
  for turn in 0..40 {
    chosen = if tab_count == 1 { 0 } else { dice.below(tab_count) }
    saved = act(tabs[chosen], edit models[chosen], edit dice, turn, copy saved)
    for k, tab in tabs {
      expect shown_dies(tab) == models[k].bench.dies
      expect stored_dies(tab) == saved and is_notice_shown(tab) == models[k].has_notice
    }
  }
}
