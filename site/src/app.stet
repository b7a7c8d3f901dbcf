// The page: it steps the workshop 60 times a second, and draws it on each frame.
import browser
import gpu
import graphics
import ./blank { Blank }
import ./die { Design }
import ./layout
import ./scene { Scene }
import ./workshop { Workshop }

var screen: HTMLCanvasElement? = none
var has_gpu: Bool? = none
var wants_blow = false

// A browser may take its GPU away, as after a long sleep, and then have none for a while.
task find_gpu {
  loop {
    @has_gpu = await gpu.start()
    if @has_gpu == true {
      await gpu.lost()
      @has_gpu = none
    }

    await sleep(2s)
  }
}

task play {
  run while @has_gpu == true and @screen is some(canvas)

  var shop = Workshop(
    Design { motif: :portrait, legend: "LIBERTY" },
    Design { motif: :owl, legend: "ONE CROWN * 2027", relief: 60 },
    Blank {},
  )
  var scene = Scene(shop)
  loop {
    now = await Window.next_frame()
    if replace(edit @wants_blow, false) { shop.strike() }
    shop.step()
    graphics.resize_to_display(canvas)
    if layout.measure() is some(measured) { scene.draw(canvas, measured, shop, F32(now / 1000.0)) }
  }
}

view Page() {
  <main>
    <canvas aria-hidden="true" on.mount={@screen = element}></canvas>
    <div class="large obverse"></div>
    <div class="large reverse"></div>
    <button on.click={@wants_blow = true}>"Strike"</button>
    if @has_gpu == false { <p role="alert">"This page needs WebGPU."</p> }
  </main>
}
