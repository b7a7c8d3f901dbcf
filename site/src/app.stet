// The page. Its slots are empty, and the canvas behind them draws a coin or a die in each.
import browser
import site
import widgets/shortcuts { Command }
import widgets/toasts
import widgets/tooltips
import ./bars { ApprenticeBar, HammerBar, LensBar, ToolBar }
import ./cell { Face }
import ./order { Order }
import ./panels { BlankFields, Ledger, TrayList, blows_and_heats }
import ./saving
import ./sheet_panel { SheetPanel }
import ./sides { Side }
import ./sound { Speaker, WebAudio }
import ./studio

with Speaker = WebAudio {}

// Trials take a third of the time as Wasm. Only the workers load it.
const config = site.Config { wasm: ["site/src/trials"] }

const commands = [
  Command { id: Order.strike, label: "Strike", keys: "s" },
  Command { id: Order.heat, label: "Heat", keys: "h" },
  Command { id: Order.trim, label: "Trim", keys: "t" },
  Command { id: Order.new_blank, label: "New blank", keys: "n" },
  Command { id: Order.undo, label: "Undo", keys: "mod+z" },
]

view Page() {
  var listener = shortcuts.Listener()

  // A key that's held down is one order. Enter would otherwise go on pressing a button.
  fn follow_key(event: KeyEvent) {
    if event.repeat and event.key == "Enter" { event.prevent_default() }

    // A closed list counts as a text field, but only a field that has a caret needs letters.
    key = KeyEvent { ..event, in_text_field: event.selection is not none }
    if @listener.press(key, commands) is some(order) and not event.repeat { studio.order(order) }
  }

  <main class="bench dark" on.keydown={follow_key(event)}>
    <canvas aria-hidden="true" on.mount={await studio.play(element)}></canvas>
    <header>
      <h1>"Striking a Coin"</h1>
      if studio.has_gpu == false {
        <p role="alert">"This page needs WebGPU."</p>
      } else {
        <p class="words" role="status">{studio.words}</p>
      }
    </header>
    if saving.has_failed {
      <p class="notice" role="alert">"The dies couldn't be saved in this browser."</p>
    } else if saving.is_unreadable {
      <p class="notice" role="alert">"The saved dies couldn't be read."</p>
    }
    if saving.are_dies_unsaved and not studio.has_apprentice {
      <div class="unsaved">
        <p role="alert">"These dies aren't saved, since that would replace your saved ones."</p>
        <button class="small" on.click={studio.save_instead()}>"Save these instead"</button>
      </div>
    }
    <TrayList/>
    for face in Face.all {
      <Side face={face}/>
    }
    <div
      class="section"
      role="img"
      aria-label="A slice through the hammer, the dies and the coin"
    ></div>
    <p class="waiting" role="status">
      if not studio.replay.is_empty() {
        heats = studio.replay.count(job => job == :heat)
        <span class="badge replay">
          "{blows_and_heats(studio.replay.size - heats, heats)} left"
        </span>
      }
      if studio.orders_waiting > 0 {
        <span class="badge">"{studio.orders_waiting.with_noun("order", "orders")} waiting"</span>
      }
    </p>
    <BlankFields/>
    <Ledger/>
    <SheetPanel/>
    <LensBar/>
    <ApprenticeBar/>
    <footer>
      if studio.settings.is_engraving { <ToolBar/> } else { <HammerBar/> }
    </footer>
    <toasts.ToastList/>
    <tooltips.Tooltips/>
  </main>
}
