// The row of buttons along the bottom, for striking or for carving.
import icons { Icon }
import ./carving { Tool }
import ./hammer { Swing }
import ./sound
import ./stress { Lens }
import ./studio

pub view HammerBar() {
  <div class="segmented" role="group" aria-label="Swing">
    for swing in Swing.all {
      <button aria-pressed={swing == studio.settings.swing} on.click={studio.choose(:swing(swing))}>
        {swing.label}
      </button>
    }
  </div>
  <button
    class="primary"
    data-tip="Hammer the upper die"
    data-tip-keys="S"
    on.click={studio.order(:strike)}
  >
    <Icon name={icons.hammer}/>
    if studio.are_dies_changed { "Strike a new blank" } else { "Strike" }
  </button>
  <button data-tip="Soften the metal again" data-tip-keys="H" on.click={studio.order(:heat)}>
    <Icon name={icons.flame}/>"Heat"
  </button>
  <button
    class="trim"
    data-tip="Cut off the rim, which also makes room for more blows"
    data-tip-keys="T"
    on.click={studio.order(:trim)}
  >
    <Icon name={icons.scissors}/>"Trim"
  </button>
  <UndoButton/>
}

view UndoButton() {
  <button
    class="undo"
    aria-label="Undo"
    disabled={not studio.can_undo}
    on.click={studio.order(:undo)}
  >
    <Icon name={icons.undo_2}/><span>"Undo"</span>
  </button>
}

pub view ApprenticeBar() {
  <div class="apprentice">
    <button on.click={studio.toggle_apprentice()}>
      if studio.has_apprentice { "Stop the apprentice" } else { "Watch the apprentice" }
    </button>
    <button class="icon" aria-label="Sound" aria-pressed={sound.is_on} on.click={sound.toggle()}>
      <Icon name={if sound.is_on { icons.volume_2 } else { icons.volume_x }}/>
    </button>
  </div>
}

pub view LensBar() {
  <div class="segmented lenses" role="group" aria-label="Show">
    for lens in Lens.all {
      <button
        data-tip={lens.hint}
        aria-pressed={lens == studio.settings.lens}
        on.click={studio.choose(:lens(lens))}
      >
        {lens.label}
      </button>
    }
  </div>
}

pub view ToolBar() {
  <div class="segmented" role="group" aria-label="Tool">
    for tool in Tool.all {
      <button aria-pressed={tool == studio.settings.tool} on.click={studio.choose(:tool(tool))}>
        {tool.label}
      </button>
    }
  </div>
  <UndoButton/>
  <button on.click={studio.order(:clear_cuts)}>"Clear my cuts"</button>
  <button class="primary" on.click={studio.choose(:is_engraving(false))}>"Done"</button>
}
