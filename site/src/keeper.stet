// Which dies may take the place of the saved pair without the visitor's say.
import json
import ./engraver { Pair }
import ./saved { SavedDies }

// `origin` is that of the dies that this tab opened on, or last saved.
pub data Keeper { origin: Int = 0 }

// `stored` is the text that the browser has now. Dies came from the saved pair, through changes and
// Undos, unless the apprentice has had a hand in them since.
pub fn Keeper.allows(self, dies: Pair, stored: Str?) -> Bool {
  claim if read(stored) is none { result } else { result == (dies.origin <= @origin) }

  dies.origin <= @origin or read(stored) is none
}

fn read(stored: Str?) -> SavedDies? { json.try_decode<SavedDies>(try stored) }
