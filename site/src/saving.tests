// Which dies are saved, and what the page says of those that aren't, whatever a visitor does.
import json
import random
import test_tabs { BrowserTab, open_blank_tab, wait }
import ./die { Design, Pattern }
import ./helpers { is_notice_shown, press_at_once }
import ./saved { SavedDies }

with test_tabs

// The dies are told apart by the obverse's lettering and the reverse's depth.
type Dies = (Text, Text)

fn shown_dies(tab: BrowserTab) -> Dies {
  (tab.value("Obverse lettering"), tab.value("Reverse depth"))
}

fn stored_dies(tab: BrowserTab) -> Dies {
  patterns = json.decode<SavedDies>(tab.stored(:local, "dies") else "").patterns()
  (patterns[0].design.legend, "{patterns[1].design.relief}")
}

// A plain account of saving, from README.md. `source` is the saved pair that some dies came from.
data Traced { dies: Dies, source: Dies? }

// `own` is the dies that the visitor last made, and `field` is the one that the newest step
// changed.
data Model {
  bench: Traced,
  own: Traced,
  steps: List<Traced> = [],
  field: Text = "",
  has_notice: Bool = false,
}

fn Model.change(edit self, field: Str, dies: Dies) {
  if field != @field { @steps.push(@bench) }
  (@bench.dies, @field) = (dies, field)
}

fn Model.watch(edit self, his: Dies) {
  @steps.push(@own)
  @field = ""
  if his != @bench.dies { @bench = Traced { dies: his, source: none } }
}

fn Model.undo(edit self, saved: Dies) {
  step = @steps.pop() else panic("there's a step to undo")
  has_come_from_saved = @bench.source == saved or step.dies == saved
  @bench = if has_come_from_saved { Traced { ..step, source: saved } } else { step }
  @field = ""
}

// The dies on the bench are now the visitor's, and replace the saved pair if they came from it.
// Returns the pair that's saved afterward.
fn Model.save(edit self, saved: Dies) -> Dies {
  @has_notice = @bench.source != saved
  if not @has_notice { @bench.source = @bench.dies }
  @own = @bench
  if @has_notice { saved } else { @bench.dies }
}

test "only dies that came from the saved pair replace it unasked, and the page tells of any others" {
  set_time_limit(16m)
  tab = open_blank_tab()
  mine = Pattern { design: Design { motif: :star, legend: "MINE" } }
  tab.store(:local, "dies", json.encode(SavedDies.of([mine, mine])))
  tab.visit("/")
  wait(100ms)

  var saved = stored_dies(tab), dice = random.new(each(1, 2))
  opened = Traced { dies: saved, source: saved }
  var model = Model { bench: opened, own: opened }
  for turn in 0..40 {
    before = model.bench.dies
    match dice.below(10) {
      0..=2 => {
        (field, value) = if dice.below(2) == 0 {
          ("Obverse lettering", "{turn}")
        } else {
          ("Reverse depth", if before.1 == "120" { "130" } else { "120" })
        }

        tab.type(field, value)
        wait(50ms)
        model.change(field, shown_dies(tab))
      }
      3 | 4 => {
        press_at_once(tab, ["Watch the apprentice"])
        expect not is_notice_shown(tab)
        press_at_once(tab, ["Stop the apprentice"])
        model.watch(shown_dies(tab))
        expect stored_dies(tab) == saved and is_notice_shown(tab) == model.has_notice
        continue
      }
      5 | 6 if model.has_notice => {
        press_at_once(tab, ["Save these instead"])
        model.bench.source = saved
      }
      else => {
        if model.steps.is_empty() { continue }
        press_at_once(tab, ["Undo"])
        model.undo(saved)
        if model.bench.dies == before { continue }
      }
    }

    saved = model.save(saved)
    expect shown_dies(tab) == model.bench.dies
    expect stored_dies(tab) == saved and is_notice_shown(tab) == model.has_notice
  }
}
