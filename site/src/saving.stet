// Keeps the visitor's dies in the browser, whenever the rule in keeper.stet allows it. saved.stet
// has the form that they're kept in.
import page { Storage }
import storage
import ./die { Pattern, Patterns }
import ./keeper { Keeper, TracedPatterns }
import ./lessons { lessons }
import ./order { Order }
import ./saved { SavedDies }
import ./world { World }

const dies_key = "dies"

const first_dies = SavedDies.of([
  Pattern { design: lessons[0].settings.designs[0] },
  Pattern { design: lessons[0].settings.designs[1] },
])

live slot = storage.slot(dies_key, first_dies, shows_notice: false)
pub live has_dies = @slot.found is not none
pub live has_failed = @slot.has_failed
pub live is_unreadable = @slot.is_unreadable

// A change has been refused, and nothing has been saved since.
pub var are_dies_unsaved = false

// The saved dies, or else the apprentice's first.
pub fn opening_dies() -> Patterns { @slot.value.patterns() }

pub fn open_world(now: F64) -> (World, Keeper) {
  // Another tab may have saved since this one was opened, and the two have to agree.
  @slot.read_again()
  keeper = Keeper { text: stored_text(), looked_at: now }
  (@slot.found.map(dies => World.resumed(dies.patterns())) else World.under_way(), keeper)
}

// Call this on each frame.
pub fn save_changes(edit keeper: Keeper, world: World, now: F64) {
  if not keeper.finds_change(world.custody, world.engraver.is_cutting(), now) { return }
  dies = world.own_dies() else return
  if keeper.allows(dies, stored_text()) {
    save(edit keeper, dies)
  } else {
    @are_dies_unsaved = true
  }
}

// Call this after each order. It can't wait for the frame's end, since one Undo may come to the
// saved dies and the next go on from them.
pub fn follow_order(edit keeper: Keeper, world: World, order: Order) {
  if order == :undo and world.own_dies() is some(dies) { keeper.follow_undo(dies, stored_text()) }
}

// Saves the dies on the bench whatever the rule says, since the visitor has asked.
pub fn save_instead(edit keeper: Keeper, edit world: World) {
  world.adopt_dies()
  save(edit keeper, world.custody.trace(world.bench.shop))
}

fn save(edit keeper: Keeper, dies: TracedPatterns) {
  @slot.set(SavedDies.of(dies.patterns))
  (keeper.text, keeper.lineage) = (stored_text(), dies.lineage)
  @are_dies_unsaved = false
}

// After a save has failed, the slot has the dies that the browser doesn't, so this asks the
// browser.
fn stored_text() -> Text? { Storage.get(:local, dies_key) }
