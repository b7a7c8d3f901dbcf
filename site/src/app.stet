// The page. Its slots are empty, and the canvas behind them draws a coin or a die in each.
import browser
import ./bars { ApprenticeButton, HammerBar, LensBar, ToolBar }
import ./cell { Face }
import ./panels { BlankFields, Ledger, TrayList }
import ./sides { Side }
import ./studio

view Page() {
  <main class="bench dark">
    <canvas aria-hidden="true" on.mount={await studio.play(element)}></canvas>
    <header>
      <h1>"Striking a Coin"</h1>
      if studio.has_gpu == false {
        <p role="alert">"This page needs WebGPU."</p>
      } else {
        <p class="words" role="status">{studio.words}</p>
      }
      <TrayList/>
    </header>
    for face in Face.all {
      <Side face={face}/>
    }
    <div
      class="section"
      role="img"
      aria-label="A slice through the hammer, the dies and the coin"
    ></div>
    <BlankFields/>
    <Ledger/>
    <LensBar/>
    <ApprenticeButton/>
    <footer>
      if studio.settings.is_engraving { <ToolBar/> } else { <HammerBar/> }
    </footer>
  </main>
}
