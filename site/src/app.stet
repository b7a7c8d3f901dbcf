// The page. Its slots are empty, and the canvas behind them draws a coin or a die in each.
import browser
import icons { Icon }
import ./cell { Face }
import ./hammer { Swing }
import ./panels { BlankFields, DieFields, Ledger, title_of }
import ./studio

view Page() {
  <main class="bench dark">
    <canvas aria-hidden="true" on.mount={await studio.play(element)}></canvas>
    <header>
      <h1>"Striking a Coin"</h1>
      if studio.has_gpu == false { <p role="alert">"This page needs WebGPU."</p> }
    </header>
    for face in Face.all {
      <Side face={face}/>
    }
    <BlankFields/>
    <Ledger/>
    <footer><HammerBar/></footer>
  </main>
}

view Side(face: Face) {
  <section class="aside aside-{face.name}">
    <div class="slot small-{face.name}"></div>
    <DieFields face={face}/>
  </section>
  <figure class="stage stage-{face.name}">
    <div class="slot large-{face.name}" role="img" aria-label="The coin's {face.name}"></div>
    <figcaption>"{title_of(face)} "<b>"{studio.readout.filled[Int(face)]}% filled"</b></figcaption>
  </figure>
}

view HammerBar() {
  <div class="segmented" role="group" aria-label="Swing">
    for swing in Swing.all {
      <button
        aria-pressed={swing == studio.settings.swing}
        on.click={studio.adjust((edit it) => it.swing = swing)}
      >
        {swing.label}
      </button>
    }
  </div>
  <button class="primary" on.click={studio.order(:strike)}>
    <Icon name={icons.hammer}/>
    if studio.are_dies_changed { "Strike a new blank" } else { "Strike" }
  </button>
  <button on.click={studio.order(:anneal)}><Icon name={icons.flame}/>"Heat"</button>
}
