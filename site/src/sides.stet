// One side of the bench, for one face. The coin and the die change places between its two slots.
import browser
import icons { Icon }
import shading { Vec2, vec2 }
import ./cell { Face }
import ./engraver { Tip }
import ./panels { DieFields, title_of }
import ./plate
import ./rings
import ./studio

// The keys count as one more pointer.
const keyboard = -1

// How far an arrow key moves the tool, in a design's units, moves the slice, and turns the coin.
const key_step: F32 = 2
const key_rows: F32 = 0.02
const key_radians: F32 = 0.1

// The dies may come to lie where Carve was, so a press this soon afterward wasn't meant for them.
const settling_ms = 500.0

live is_engraving = studio.settings.is_engraving

pub view Side(face: Face) {
  <section class="aside aside-{face.name}">
    <button
      class="slot plain small-{face.name}"
      aria-label={
        if @is_engraving { "Look at the coin's {face.name}" } else { "Carve the {face.name} die" }
      }
      on.click={studio.choose(:is_engraving(not @is_engraving))}
    >
      if @is_engraving {
        <RingsNote home={face}/>
      } else {
        <span class="badge"><Icon name={icons.pen_tool}/>"Carve"</span>
      }
    </button>
    <DieFields face={face}/>
  </section>
  <figure id="stage-{face.name}" class="stage stage-{face.name}">
    if @is_engraving {
      <DieSlot face={face}/>
      <figcaption>"{title_of(face)} die "<b>"in mirror image"</b></figcaption>
    } else {
      <CoinSlot face={face}/>
      shown = studio.showing[Int(face)]
      <figcaption>
        "{title_of(shown)} "<b>"{studio.readout.filled[Int(shown)]}% filled"</b>
      </figcaption>
    }
  </figure>
}

// `home` is the face that rests in the slot, which shows the other while the coin is turned over.
view RingsNote(home: Face) {
  if rings.are_shown(studio.settings.lens, studio.readout.filled[Int(studio.showing[Int(home)])]) {
    <span class="badge rings-note"><Icon name={icons.circle}/>"Rings mark unfilled details"</span>
  }
}

view CoinSlot(face: Face) {
  var is_pressed = false

  fn follow(event: PointerEvent) {
    if @is_pressed {
      studio.order(:turn(F32(event.dx / event.width * 4.0)))
    } else {
      slice_at(event)
    }
  }

  fn let_go(event: PointerEvent) {
    @is_pressed = false
    studio.order(:let_go(event.id))
  }

  fn follow_key(event: KeyEvent) {
    arrow = arrow_of(event) else return
    event.prevent_default()
    if arrow.x != 0 { studio.order(:turn(arrow.x * key_radians)) }
    if arrow.y != 0 { studio.order(:move_slice(arrow.y * key_rows)) }
  }

  <div
    class="slot large large-{face.name}"
    role="application"
    tabindex="0"
    aria-label="The coin's {face.name}. Drag to turn it, or use the arrow keys."
    on.keydown={follow_key(event)}
    on.keyup={studio.order(:let_go(keyboard))}
    on.blur={studio.order(:let_go(keyboard))}
    on.pointerdown={
      @is_pressed = true
      slice_at(event)
    }
    on.pointermove={follow(event)}
    on.pointerup={let_go(event)}
    on.pointercancel={let_go(event)}
  >
    <RingsNote home={face}/>
    <span class="badge key-hint">"← → turn it, and ↑ ↓ move the slice"</span>
  </div>
}

fn slice_at(event: PointerEvent) {
  studio.order(:slice(0.5 + tip_at(event, :obverse).at.y / plate.span))
}

view DieSlot(face: Face) {
  // This is where the keys have taken the tool.
  var at = Vec2.zero()
  var called_at = window.performance.now()
  live tip = Tip { face, at: @at, pointer: keyboard }

  // This goes by when the press began, since a busy page may hear of it much later.
  fn press(event: PointerEvent) {
    if event.button == 0 and event.time_stamp - @called_at >= settling_ms {
      studio.order(:press(tip_at(event, face)))
    }
  }

  fn follow_key(event: KeyEvent) {
    if event.key == " " {
      if not event.repeat { studio.order(:press(@tip)) }
    } else {
      arrow = arrow_of(event) else return
      @at = (@at + arrow * vec2(-key_step, key_step)).map(it => it.clamp(-100, 100))
      studio.order(:point(@tip))
    }

    event.prevent_default()
  }

  fn lift_key(event: KeyEvent) {
    if event.key == " " { studio.order(:let_go(keyboard)) }
    if event.key is " " | "Tab" { studio.order(:point(@tip)) }
  }

  <div
    class="slot large engraving large-{face.name}"
    role="application"
    tabindex="0"
    aria-label="The {face.name} die. Drag to carve it, or hold Space and use the arrow keys."
    on.keydown={follow_key(event)}
    on.keyup={lift_key(event)}
    on.blur={studio.order(:let_go(keyboard))}
    on.pointerdown={press(event)}
    on.pointermove={studio.order(:point(tip_at(event, face)))}
    on.pointerup={studio.order(:let_go(event.id))}
    on.pointercancel={studio.order(:let_go(event.id))}
    on.pointerleave={studio.order(:let_go(event.id))}
    // Without this, Chromium may take a second finger for a gesture, and cancel the first.
    on.touchstart.prevent={}
  >
    <span class="badge key-hint">"Arrows move the tool. Hold Space to cut"</span>
  </div>
}

// The way that an arrow key points on the screen. With Alt and its like, it's the browser's.
fn arrow_of(event: KeyEvent) -> Vec2? {
  if event.alt or event.ctrl or event.meta { return none }
  match event.key {
    "ArrowLeft" => vec2(-1, 0)
    "ArrowRight" => vec2(1, 0)
    "ArrowUp" => vec2(0, -1)
    "ArrowDown" => vec2(0, 1)
    else => none
  }
}

// A die is the mirror image of its design, so x is reversed.
fn tip_at(event: PointerEvent, face: Face) -> Tip {
  from_middle = vec2(F32(event.width / 2.0 - event.x), F32(event.y - event.height / 2.0))
  at = from_middle * plate.span / F32(max(min(event.width, event.height), 1.0))
  Tip { face, at, pointer: event.id }
}
