// Find a blank, and the sheet that it fills in.
import fields
import icons { Icon }
import extra/data_table { Column, actions_column, column }
import ./blank { Tenths }
import ./panels { grams, thickness }
import ./sheet { Row, Sheet }
import ./studio

var is_put_away = false
live is_running = studio.sheet is some(sheet) and sheet.is_running()

pub view FindBar() {
  <div class="find">
    <button
      disabled={@is_running}
      data-tip="Try these dies in this metal, for the thinnest blank that fills"
      on.click={
        @is_put_away = false
        studio.find_blank()
      }
    >
      if @is_running { <span class="spinner"></span>"Trying…" } else { "Find a blank" }
    </button>
    if @is_running and @is_put_away {
      <button
        class="icon"
        aria-label="Stop the trials"
        data-tip="Stop the trials"
        on.click={studio.stop_trials()}
      >
        <Icon name={icons.circle_stop}/>
      </button>
    }
    if studio.sheet is not none {
      <button
        id="sheet-button"
        aria-expanded={not @is_put_away}
        on.click={@is_put_away = not @is_put_away}
      >
        "Sheet"
      </button>
    }
  </div>
}

pub view SheetPanel() {
  fn put_away() {
    @is_put_away = true
    Window.focus("sheet-button")
  }

  if studio.sheet is some(sheet) and not @is_put_away {
    <section
      key={studio.sheet_number}
      class="sheet"
      class.out-of-date={not studio.is_sheet_current}
      aria-label="Sheet of trials"
      tabindex="-1"
      autofocus
    >
      <header>
        <h2>"Trials in {sheet.alloy.name}"</h2>
        if @is_running {
          <button class="small" on.click={studio.stop_trials()}>"Stop the trials"</button>
        }
        <button class="icon ghost" aria-label="Put the sheet away" on.click={put_away()}>
          <Icon name={icons.x}/>
        </button>
      </header>
      <p class="finding" role="status">{words(sheet, studio.is_sheet_current)}</p>
      if not sheet.rows.is_empty() { <Rows sheet={sheet}/> }
      <p class="small-print">
        "Each thickness is tried on the same three blanks, and its figures are the worst one's. "
        "Another blank may fall short, and a thinner one may happen to fill."
      </p>
    </section>
  }
}

fn words(sheet: Sheet, is_current: Bool) -> Text {
  if not is_current {
    return "This sheet is out of date, since the bench has other dies or another metal."
  }

  match sheet.finding {
    :trying(tenths) => "Trials are running, now at {thickness(tenths)}."
    :thinnest(tenths) => "The thinnest blank that fills is {thickness(tenths)}."
    :nothing_fills => "Even 3.2 mm doesn't fill on all three blanks."
    :stopped => "The trials were stopped before they found an answer."
  }
}

// A row as it's written on the sheet.
data Line {
  tenths: Tenths,
  filled: Text,
  obverse: Text,
  reverse: Text,
  blows: Int,
  heats: Int,
  blank: Text,
  rim: Text,
}

Line is fields.Fields

fn Line.of(row: Row) -> Line {
  readout = row.worst.readout
  Line {
    tenths: row.tenths,
    filled: "{row.full_count} of 3 filled",
    obverse: "{readout.filled[0]}%",
    reverse: "{readout.filled[1]}%",
    blows: readout.blows,
    heats: readout.heats,
    blank: grams(readout.weights.blank),
    rim: grams(readout.weights.rim),
  }
}

fn figure(field: Str, label: Str) -> Column {
  column(field, label, sortable: false, numeric: true, cell_class: "figure")
}

view Rows(sheet: Sheet) {
  live columns = [
    column("tenths", "Thickness", sortable: false),
    column("filled", "Blanks", sortable: false, cell_class: "card-top"),
    figure("obverse", "Obverse"),
    figure("reverse", "Reverse"),
    figure("blows", "Blows"),
    figure("heats", "Heats"),
    figure("blank", "Blank"),
    figure("rim", "Rim"),
    actions_column("Strike", width: 120),
  ]
  live lines = sheet.rows.map(Line.of)
  live table = data_table.table(@lines, line => "{line.tenths}", @columns)

  // On a phone the coin is far above the sheet.
  fn strike(tenths: Tenths) {
    studio.strike_row(tenths)
    Window.scroll_into_view("stage-obverse")
  }

  <data_table.Table table={@table} label="Thicknesses tried" class="in-pane">
    view cell(line, field) {
      match field {
        "tenths" => <b
          class.answer={studio.is_sheet_current and sheet.finding == :thinnest(line.tenths)}
        >
          {thickness(line.tenths)}
        </b>
        "actions" => <button
          class="small"
          aria-label="Strike this {thickness(line.tenths)} blank"
          disabled={not studio.is_sheet_current}
          on.click={strike(line.tenths)}
        >
          "Strike this"
        </button>
        else => "{@table.cell_text(line, field)}"
      }
    }
  </data_table.Table>
}
