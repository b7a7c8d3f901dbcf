// Which dies are saved, and what the page says of those that aren't, whatever a visitor does.
import json
import random
import test_tabs { BrowserTab, open_blank_tab, wait }
import ./die { Design, Pattern }
import ./helpers { is_notice_shown, press_at_once, saved_patterns, set_field, shown_dies }
import ./saved { SavedDies }

with test_tabs

// The dies are told apart by what `shown_dies` reads of them.
type Dies = List<Text>

fn stored_dies(tab: BrowserTab) -> Dies {
  patterns = saved_patterns(tab)
  [patterns[0].design.legend, "{patterns[0].design.relief}", "{patterns[1].design.relief}"]
}

// A plain account of saving, from README.md. `source` is the saved pair that some dies came from.
data Traced { dies: Dies, source: Dies? }

// `own` is the dies that the visitor last made, and `field` is the one that the newest step
// changed.
data Model {
  bench: Traced,
  own: Traced,
  steps: List<Traced> = [],
  field: Text = "",
  has_notice: Bool = false,
}

fn Model.change(edit self, field: Str, dies: Dies) {
  if field != @field { @steps.push(@bench) }
  (@bench.dies, @field) = (dies, field)
}

fn Model.watch(edit self, his: Dies) {
  @steps.push(@own)
  @field = ""
  if his != @bench.dies { @bench = Traced { dies: his, source: none } }
}

fn Model.undo(edit self, saved: Dies) {
  step = @steps.pop() else panic("there's a step to undo")
  has_come_from_saved = @bench.source == saved or step.dies == saved
  @bench = if has_come_from_saved { Traced { ..step, source: saved } } else { step }
  @field = ""
}

// The dies on the bench are now the visitor's, and replace the saved pair if they came from it.
// Returns the pair that's saved afterward.
fn Model.save(edit self, saved: Dies) -> Dies {
  @has_notice = @bench.source != saved
  if not @has_notice { @bench.source = @bench.dies }
  @own = @bench
  if @has_notice { saved } else { @bench.dies }
}

// The visitor does one thing in a tab. Returns the pair that should be saved afterward.
fn act(tab: BrowserTab, edit model: Model, edit dice: random.Rng, turn: Int, saved: Dies) -> Dies {
  before = model.bench.dies
  match dice.below(10) {
    0..=2 => {
      (field, value) = if dice.below(2) == 0 {
        ("Obverse lettering", "{turn}")
      } else {
        ("Reverse depth", if before[2] == "120" { "130" } else { "120" })
      }

      set_field(tab, field, value)
      model.change(field, shown_dies(tab))
    }
    3 | 4 => {
      press_at_once(tab, ["Watch the apprentice"])
      expect not is_notice_shown(tab)
      press_at_once(tab, ["Stop the apprentice"])
      model.watch(shown_dies(tab))
      return saved
    }
    5 | 6 if model.has_notice => {
      press_at_once(tab, ["Save these instead"])
      model.bench.source = saved
    }
    else => {
      if model.steps.is_empty() { return saved }
      press_at_once(tab, ["Undo"])
      model.undo(saved)
      if model.bench.dies == before { return saved }
    }
  }

  model.save(saved)
}

test "only dies that came from the saved pair replace it unasked, and the page tells of any others" {
  set_time_limit(16m)
  (seed, tab_count) = each((1, 1), (2, 1), (3, 2), (4, 2))
  tabs = List.filled_by(tab_count, _ => open_blank_tab())
  mine = Pattern { design: Design { motif: :star, legend: "MINE" } }
  tabs[0].store(:local, "dies", json.encode(SavedDies.of([mine, mine])))
  for tab in tabs { tab.visit("/") }
  wait(100ms)

  var saved = stored_dies(tabs[0]), dice = random.new(seed)
  opened = Traced { dies: saved, source: saved }
  var models = List.filled(tab_count, Model { bench: opened, own: opened })
  for turn in 0..40 {
    chosen = if tab_count == 1 { 0 } else { dice.below(tab_count) }
    saved = act(tabs[chosen], edit models[chosen], edit dice, turn, copy saved)
    for k, tab in tabs {
      expect shown_dies(tab) == models[k].bench.dies
      expect stored_dies(tab) == saved and is_notice_shown(tab) == models[k].has_notice
    }
  }
}
