// Which dies may take the place of the saved pair without the visitor's say.
import json
import ./engraver { Pair }
import ./saved { SavedDies }

// The saved pair as one tab knows it. `text` is what the browser had when the tab opened or last
// saved, and `origin` is that of the dies on its bench then.
pub data Keeper { text: Text?, origin: Int = 0 }

// Whether these dies came from the saved pair, through changes and Undos, or there's none to lose.
// `stored` is the text that the browser has now.
pub fn Keeper.allows(self, dies: Pair, stored: Str?) -> Bool {
  spec is_any_saved = read(stored) is not none

  // Neither the apprentice's work nor an overtaken tab's ever costs the visitor a saved pair.
  claim if is_any_saved and (dies.origin > @origin or stored != @text) { not result }
  claim if not is_any_saved or (dies.origin <= @origin and stored == @text) { result }

  (stored == @text and dies.origin <= @origin) or read(stored) is none
}

// A tab that has been overtaken catches up if Undo brings back the very dies that are saved.
pub fn Keeper.follow_undo(edit self, dies: Pair, stored: Str?) {
  claim identical(self, old self) or read(stored) == SavedDies.of(dies.patterns)
  claim if old @text != stored and read(stored) == SavedDies.of(dies.patterns) {
    @allows(dies, stored)
  }

  if stored != @text and read(stored) == SavedDies.of(dies.patterns) {
    (@text, @origin) = (stored, dies.origin)
  }
}

fn read(stored: Str?) -> SavedDies? { json.try_decode<SavedDies>(try stored) }
