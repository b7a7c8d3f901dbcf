// One side of the bench, for one face. The coin and the die change places between its two slots.
import icons { Icon }
import shading { vec2 }
import ./cell { Face }
import ./engraver { Tip }
import ./panels { DieFields, title_of }
import ./plate
import ./studio

live is_engraving = studio.settings.is_engraving

pub view Side(face: Face) {
  <section class="aside aside-{face.name}">
    <button
      class="slot plain small-{face.name}"
      aria-label={
        if @is_engraving { "Look at the coin's {face.name}" } else { "Carve the {face.name} die" }
      }
      on.click={studio.adjust((edit it) => it.is_engraving = not it.is_engraving)}
    >
      if not @is_engraving {
        <span class="badge"><Icon name={icons.pen_tool}/>"Carve"</span>
      }
    </button>
    <DieFields face={face}/>
  </section>
  <figure class="stage stage-{face.name}">
    if @is_engraving {
      <DieSlot face={face}/>
      <figcaption>"{title_of(face)} die "<b>"in mirror image"</b></figcaption>
    } else {
      <CoinSlot face={face}/>
      <figcaption>
        "{title_of(face)} "<b>"{studio.readout.filled[Int(face)]}% filled"</b>
      </figcaption>
    }
  </figure>
}

view CoinSlot(face: Face) {
  var is_pressed = false

  fn follow(event: PointerEvent) {
    if @is_pressed {
      studio.order(:turn(F32(event.dx / event.width * 4.0)))
    } else {
      slice_at(event)
    }
  }

  fn let_go(event: PointerEvent) {
    @is_pressed = false
    studio.order(:let_go(event.id))
  }

  <div
    class="slot large large-{face.name}"
    role="img"
    aria-label="The coin's {face.name}. Drag to turn it."
    on.pointerdown={
      @is_pressed = true
      slice_at(event)
    }
    on.pointermove={follow(event)}
    on.pointerup={let_go(event)}
    on.pointercancel={let_go(event)}
  ></div>
}

fn slice_at(event: PointerEvent) {
  studio.order(:slice(0.5 + tip_at(event, :obverse).at.y / plate.span))
}

view DieSlot(face: Face) {
  <div
    class="slot large engraving large-{face.name}"
    role="img"
    aria-label="The {face.name} die. Drag to carve it."
    on.pointerdown={if event.button == 0 { studio.order(:press(tip_at(event, face))) }}
    on.pointermove={studio.order(:point(tip_at(event, face)))}
    on.pointerup={studio.order(:let_go(event.id))}
    on.pointercancel={studio.order(:let_go(event.id))}
    on.pointerleave={studio.order(:let_go(event.id))}
    // Without this, Chromium may take a second finger for a gesture, and cancel the first.
    on.touchstart.prevent={}
  ></div>
}

// A die is the mirror image of its design, so x is reversed.
fn tip_at(event: PointerEvent, face: Face) -> Tip {
  from_middle = vec2(F32(event.width / 2.0 - event.x), F32(event.y - event.height / 2.0))
  at = from_middle * plate.span / F32(max(min(event.width, event.height), 1.0))
  Tip { face, at, pointer: event.id }
}
