// The page. Its slots are empty, and the canvas behind them draws a coin or a die in each.
import browser
import icons { Icon }
import ./cell { Face }
import ./hammer { Swing }
import ./panels { BlankFields, DieFields, Ledger, title_of }
import ./studio

view Page() {
  <main class="bench dark">
    <canvas aria-hidden="true" on.mount={await studio.play(element)}></canvas>
    <header>
      <h1>"Striking a Coin"</h1>
      if studio.has_gpu == false { <p role="alert">"This page needs WebGPU."</p> }
    </header>
    for face in Face.all {
      <Side face={face}/>
    }
    <BlankFields/>
    <Ledger/>
    <footer><HammerBar/></footer>
  </main>
}

view Side(face: Face) {
  <section class="aside aside-{face.name}">
    <div class="slot small-{face.name}"></div>
    <DieFields face={face}/>
  </section>
  <figure class="stage stage-{face.name}">
    <LargeSlot face={face}/>
    <figcaption>"{title_of(face)} "<b>"{studio.readout.filled[Int(face)]}% filled"</b></figcaption>
  </figure>
}

view LargeSlot(face: Face) {
  var is_pressed = false

  fn let_go() {
    @is_pressed = false
    studio.order(:let_go)
  }

  <div
    class="slot large large-{face.name}"
    role="img"
    aria-label="The coin's {face.name}. Drag to turn it."
    on.pointerdown={@is_pressed = true}
    on.pointermove={if @is_pressed { studio.order(:turn(F32(event.dx / event.width * 4.0))) }}
    on.pointerup={let_go()}
    on.pointercancel={let_go()}
  ></div>
}

view HammerBar() {
  <div class="segmented" role="group" aria-label="Swing">
    for swing in Swing.all {
      <button
        aria-pressed={swing == studio.settings.swing}
        on.click={studio.adjust((edit it) => it.swing = swing)}
      >
        {swing.label}
      </button>
    }
  </div>
  <button class="primary" on.click={studio.order(:strike)}>
    <Icon name={icons.hammer}/>
    if studio.are_dies_changed { "Strike a new blank" } else { "Strike" }
  </button>
  <button on.click={studio.order(:anneal)}><Icon name={icons.flame}/>"Heat"</button>
}
