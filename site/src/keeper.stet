// Whether a change to the dies is saved. The whole rule is here, in two halves. The World's Custody
// knows which dies are the visitor's and where they came from. A tab's Keeper knows what's saved,
// and which dies may replace that without the visitor's say. saving.stet does what they decide.
import json
import ./die { Patterns }
import ./saved { SavedDies }
import ./workshop { Workshop }

// Both dies' Patterns say what they look like, and the `lineage` says where they came from. Each
// change by the apprentice begins a new lineage, with a higher number. The visitor's changes stay
// in the one that they began in, so two pairs can look the same and be of different lineages.
pub data TracedPatterns { patterns: Patterns, lineage: Int }

// Where the dies are that the visitor last made. They're set aside when the apprentice is called,
// and stay so until the visitor changes a die or undoes a change.
pub type OwnDies = unmade | on_bench | set_aside(TracedPatterns)

// `revision` goes up whenever the visitor changes a die. `lineage` is that of the dies on the
// bench, which Undo may have taken back from the `newest_lineage`.
pub type Custody {
  pub readonly own: OwnDies = :unmade,
  pub readonly revision: Int = 0,
  pub readonly lineage: Int = 0,
  pub readonly newest_lineage: Int = 0,
}

pub fn Custody.new() -> Custody { Custody {} }

// The dies on the bench, whoever's they are.
pub fn Custody.trace(self, shop: Workshop) -> TracedPatterns {
  TracedPatterns { patterns: shop.patterns(), lineage: @lineage }
}

pub fn Custody.own_dies(self, shop: Workshop) -> TracedPatterns? {
  match @own {
    :unmade => none
    :on_bench => @trace(shop)
    :set_aside(dies) => dies
  }
}

// Makes the dies on the bench the visitor's own.
pub fn Custody.adopt(edit self) {
  claim identical(self, Custody { ..old self, own: :on_bench })

  @own = :on_bench
}

pub fn Custody.set_aside(edit self, shop: Workshop) {
  if @own == :on_bench { @own = :set_aside(@trace(shop)) }
}

pub fn Custody.count_change(edit self) { @revision += 1 }

pub fn Custody.begin_lineage(edit self) {
  @newest_lineage += 1
  @lineage = @newest_lineage
}

pub fn Custody.return_to(edit self, lineage: Int) { @lineage = lineage }

// Saving takes a moment, so a stroke that's under way is only saved this often.
const stroke_saving_ms = 1000.0

// The saved pair as one tab knows it. `text` is what the browser had when the tab opened or last
// saved, and `lineage` is that of the dies on its bench then. `revision` is what the Custody's was
// at `looked_at`, when the tab last looked for a change.
pub data Keeper { text: Text?, lineage: Int = 0, revision: Int = 0, looked_at: F64 = 0.0 }

// Whether there's a change to save now. It finds each only once, so one that's refused or fails
// isn't tried again until the next.
pub fn Keeper.finds_change(edit self, custody: Custody, is_cutting: Bool, now: F64) -> Bool {
  if is_cutting and now - @looked_at < stroke_saving_ms { return false }
  @looked_at = now
  replace(edit @revision, custody.revision) != custody.revision
}

// Whether these dies came from the saved pair, through changes and Undos, or there's none to lose.
// `stored` is the text that the browser has now.
pub fn Keeper.allows(self, dies: TracedPatterns, stored: Str?) -> Bool {
  spec is_any_saved = read(stored) is not none

  // Neither the apprentice's work nor an overtaken tab's ever costs the visitor a saved pair.
  claim if is_any_saved and (dies.lineage > @lineage or stored != @text) { not result }
  claim if not is_any_saved or (dies.lineage <= @lineage and stored == @text) { result }

  (stored == @text and dies.lineage <= @lineage) or read(stored) is none
}

// A tab that has been overtaken catches up if Undo brings back the very dies that are saved.
pub fn Keeper.follow_undo(edit self, dies: TracedPatterns, stored: Str?) {
  claim identical(self, old self) or read(stored) == SavedDies.of(dies.patterns)
  claim if old @text != stored and read(stored) == SavedDies.of(dies.patterns) {
    @allows(dies, stored)
  }

  if stored != @text and read(stored) == SavedDies.of(dies.patterns) {
    (@text, @lineage) = (stored, dies.lineage)
  }
}

fn read(stored: Str?) -> SavedDies? { json.try_decode<SavedDies>(try stored) }
