// The fields and the figures around the bench.
import ./blank { Alloy, Tenths, max_tenths, min_tenths }
import ./border
import ./cell { Face, millimeter }
import ./die { max_relief, min_relief }
import ./motifs { Motif }
import ./sheet_panel { FindBar }
import ./studio

pub table title_of(face: Face) -> Str {
  :obverse => "Obverse"
  :reverse => "Reverse"
}

pub view DieFields(face: Face) {
  live design = studio.settings.designs[Int(face)]
  live unpunched = border.unpunched(@design.legend)

  <fieldset class="fields">
    <legend class="sr-only">"{title_of(face)} die"</legend>
    <label>
      <span>"Picture"</span>
      <select
        aria-label="{title_of(face)} picture"
        value={@design.motif}
        on.change={studio.choose(:motif(face, value))}
      >
        for motif in Motif.all {
          <option value={motif.name}>{motif.label}</option>
        }
      </select>
    </label>
    <label>
      <span>"Depth"</span>
      <input
        type="range"
        aria-label="{title_of(face)} depth"
        min={min_relief}
        max={max_relief}
        step="10"
        value={@design.relief}
        on.input={studio.choose(:relief(face, value))}
      />
      <output>"{@design.relief}%"</output>
    </label>
    <input
      class="legend"
      aria-label="{title_of(face)} lettering"
      aria-describedby="unpunched-{face.name}"
      placeholder="Lettering"
      maxlength={border.max_letters}
      spellcheck="false"
      value={@design.legend}
      on.input={studio.choose(:legend(face, value))}
    />
    <p id="unpunched-{face.name}" class="unpunched" role="status">
      if not @unpunched.is_empty() { "No punch for {@unpunched.join(" ")}" }
    </p>
  </fieldset>
}

pub view BlankFields() {
  live blank = studio.settings.blank

  <section class="blank fields">
    <h2>"The blank"</h2>
    <div class="segmented" role="group" aria-label="Metal">
      for alloy in Alloy.all {
        <button aria-pressed={alloy == @blank.alloy} on.click={studio.choose(:alloy(alloy))}>
          {alloy.label}
        </button>
      }
    </div>
    <label>
      <span>"Thick"</span>
      <input
        type="range"
        aria-label="Thickness"
        min={min_tenths}
        max={max_tenths}
        value={@blank.tenths}
        on.input={studio.choose(:tenths(value))}
      />
      <output>{thickness(@blank.tenths)}</output>
    </label>
    <button
      data-tip="Put this coin in the tray, and start again"
      data-tip-keys="N"
      on.click={studio.order(:new_blank)}
    >
      "New blank"
    </button>
    <FindBar/>
  </section>
}

pub fn thickness(tenths: Tenths) -> Text { "{tenths / 10}.{tenths % 10} mm" }

pub view TrayList() {
  <div class="tray">
    <div class="tray-slot"></div>
    <ol aria-label="Earlier coins">
      for ticket in studio.tickets {
        <li>"{thickness(ticket.blank.tenths)}, {ticket.filled}%"</li>
      }
    </ol>
  </div>
}

pub fn blows_and_heats(blows: Int, heats: Int) -> Text {
  "{blows.with_noun("blow", "blows")}, {heats.with_noun("heat", "heats")}"
}

pub fn grams(centigrams: Int) -> Text { "{centigrams / 100}.{(centigrams % 100).zero_pad(2)} g" }

pub view Ledger() {
  live readout = studio.readout

  <section class="ledger">
    <h2>{blows_and_heats(@readout.blows, @readout.heats)}</h2>
    <dl>
      <div><dt>"Hardness"</dt><dd>"{@readout.hardness}%"</dd></div>
      <div><dt>"Field"</dt><dd>"{(F64(@readout.field) / millimeter).to_fixed(2)} mm"</dd></div>
    </dl>
    <dl class="weights">
      <div><dt>"Coin"</dt><dd>{grams(@readout.weights.coin)}</dd></div>
      <div><dt>"Squeezed-out rim"</dt><dd>{grams(@readout.weights.rim)}</dd></div>
      if @readout.weights.trimmed > 0 {
        <div><dt>"Trimmed-off rim"</dt><dd>{grams(@readout.weights.trimmed)}</dd></div>
      }
      <div><dt>"Blank"</dt><dd>{grams(@readout.weights.blank)}</dd></div>
    </dl>
  </section>
}
