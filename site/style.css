@import "stet/look";
@palette { color: #e0a94a; gray: warm }

:root {
  --font-size: 14px;
  --font-heading: "Iowan Old Style", "Palatino Linotype", Palatino, Georgia, "Liberation Serif", serif;
  --radius: 6px;
  --side-width: clamp(12.5rem, 16vw, 19rem);
  --tray-width: 22.5rem;
  --sheet-width: clamp(20rem, 25vw, 24rem);
  --ink: #efe2cc;
  --faint-ink: #bfae94;
  --hairline: #efe2cc30;
}

body { margin: 0; background: #150d09; }

.bench {
  position: relative;
  isolation: isolate;
  display: grid;
  grid-template:
    "header      header        header        header" 6.4rem
    "aside-front stage-front   stage-back    aside-back" minmax(0, 1fr)
    "blank       section       section       ledger" clamp(11rem, 26dvh, 17rem)
    "apprentice  footer        footer        lenses" auto
    / var(--side-width) minmax(0, 1fr) minmax(0, 1fr) var(--side-width);
  box-sizing: border-box;
  height: 100dvh;
  min-height: 38rem;
  max-width: none;
  padding: 0 1.4rem 0.9rem;
  color: var(--ink);
  background: none;
}

canvas { position: absolute; inset: 0; z-index: -1; width: 100%; height: 100%; }

.bench > header { grid-area: header; display: flex; align-items: center; gap: 2rem; margin-right: var(--tray-width); }
h1 { margin: 0; font-size: 1.75rem; font-weight: 400; letter-spacing: 0.01em; white-space: nowrap; }
.bench > header p { flex: 1; margin: 0; font: italic 1.2rem/1.25 var(--font-heading); text-wrap: balance; }
h2 { margin: 0; font: 1.2rem var(--font-heading); }

.tray { grid-area: header; justify-self: end; width: var(--tray-width); padding-top: 0.5rem; }
.tray-slot { height: 4.7rem; }
.tray ol { display: flex; flex-direction: row-reverse; height: 1.1rem; margin: 0; padding: 0; list-style: none; }
.tray li { width: 25%; margin: 0; font-size: 0.75rem; text-align: center; white-space: nowrap; color: var(--faint-ink); }

.aside-obverse { grid-area: aside-front; }
.aside-reverse { grid-area: aside-back; }
.stage-obverse { grid-area: stage-front; }
.stage-reverse { grid-area: stage-back; }
.aside, .stage { display: flex; flex-direction: column; justify-content: center; margin: 0; min-height: 0; }

/* A caption goes above its face, where the hammer never reaches. */
.stage { flex-direction: column-reverse; }
.slot { flex: 0 1 auto; width: 100%; min-height: 0; aspect-ratio: 1; }

.large { position: relative; cursor: grab; touch-action: pan-y; }
.large:focus-visible { outline-offset: -2px; border-radius: var(--radius); }
.large.engraving { cursor: crosshair; touch-action: none; }
button.slot { position: relative; height: auto; padding: 0; border-radius: 50%; background: none; cursor: pointer; }
.slot .badge { position: absolute; inset: auto auto 0 50%; translate: -50%; color: var(--ink); background: #000c; }
.slot .rings-note { inset: 92% auto auto 50%; width: max-content; max-width: 100%; height: auto; font-size: 0.75rem; white-space: normal; pointer-events: none; }
.rings-note svg { color: #61ff59; }
.rings-note + .key-hint { inset: 0 auto auto 50%; }
.large:not(:focus-visible) .key-hint { display: none; }
button.slot:hover .badge { color: var(--primary-foreground); background: var(--primary); }
.aside { gap: 0.7rem; }

figcaption { font: 1.1rem var(--font-heading); text-align: center; color: var(--faint-ink); }
figcaption b { margin-left: 0.3em; font-weight: 400; color: var(--ink); }

.fields { display: grid; gap: 0.5rem; min-width: 0; margin: 0; padding: 0; border: 0; }
.fields label { display: flex; align-items: center; gap: 0.5rem; font-weight: 400; }
.fields label span { flex: 0 0 3.1rem; color: var(--faint-ink); }
.fields label :is(select, input) { flex: 1; width: 0; }
.fields output { flex: 0 0 3.3rem; text-align: right; white-space: nowrap; font-variant-numeric: tabular-nums; }
.fields .segmented { display: flex; width: 100%; }
.fields .segmented button { flex: 1; padding-inline: 0; }
.legend { font-family: var(--font-heading); text-align: center; text-transform: uppercase; letter-spacing: 0.05em; }
.unpunched { margin: 0; font-size: 0.85rem; line-height: 1.2; text-align: center; color: var(--primary); }

/* It takes no room, but stays on the page so that a screen reader hears of its first words. */
.unpunched:empty { position: absolute; }

.section { grid-area: section; }
.waiting { grid-area: section; place-self: start; display: grid; justify-items: start; gap: 0.3rem; margin: 1.5rem 0 0 1.5rem; }
.waiting .badge { font-size: 0.95rem; color: var(--primary-foreground); background: var(--primary); }
.waiting .replay { color: var(--ink); background: #000c; }
.notice {
  position: fixed;
  inset: 0 auto auto 50%;
  z-index: 1;
  translate: -50%;
  margin: 0;
  padding: 0.2rem 0.8rem;
  border-radius: 0 0 var(--radius) var(--radius);
  white-space: nowrap;
  background: #8c2a1c;
  pointer-events: none;
}

/* It lies in the header's own space, so that no die moves under a tool when it appears. */
.unsaved {
  grid-area: header;
  place-self: start;
  display: flex;
  align-items: center;
  gap: 0.6rem;
  margin-right: var(--tray-width);
  padding: 0.15rem 0.3rem 0.15rem 0.7rem;
  border-radius: var(--radius);
  font-size: 0.85rem;
  line-height: 1.2;
  background: #8c2a1c;
}

.unsaved p { flex: 1; margin: 0; }
.unsaved button { flex: none; }
.notice + .unsaved { margin-top: 1.7rem; }
.bench:has(.unsaved) > header { padding-top: 1.9rem; }

.toasts { --toasts-inset: 1rem 1rem auto auto; }
.blank { grid-area: blank; align-content: end; }
.ledger { grid-area: ledger; display: grid; gap: 0.4rem; align-content: end; }
.ledger dl { display: block; margin: 0; }
.ledger dl div { display: flex; justify-content: space-between; }
.ledger dt { font: inherit; color: var(--faint-ink); }
.ledger dd { margin: 0; font: inherit; font-variant-numeric: tabular-nums; }
.weights div:last-child { margin-top: 0.15rem; padding-top: 0.15rem; border-top: 1px solid var(--hairline); }

.apprentice { grid-area: apprentice; align-self: end; }
.apprentice, .find { display: flex; gap: 0.4rem; }
:is(.apprentice, .find) button:first-child { flex: 1; padding-inline: 0; }
.find button { gap: 0.3rem; }
.find button:disabled { opacity: 1; }
#sheet-button { padding-inline: 0.5rem; }
.lenses { grid-area: lenses; align-self: end; justify-self: end; }
.lenses button { padding-inline: 0.5rem; }

/* The bottom buttons. Every rule that fits them to their room is in here. */
.bench > footer {
  grid-area: footer;
  display: flex;
  flex-wrap: wrap;
  justify-content: center;
  gap: 0.6rem;
  padding: 0;

  /* To stay on one row, the buttons for striking close up, and then do without their icons. */
  &:has(.trim) { container: striking / inline-size; }

  @container striking (width < 38rem) {
    button { padding-inline: 0.5rem; }
    @container striking (width < 34rem) { button:not(.undo) svg { display: none; } }
  }

  /* In a wide window they make way for the lenses, which may be wider than their column. */
  @media (width > 60rem) {
    margin-right: max(16rem - var(--side-width), 0rem);
    padding-top: 0.6rem;
    .primary { min-width: 9rem; }

    /* Undo loses its word where the bench is cramped, as it is again once the sheet lies beside it. */
    @media (width < 66rem) { gap: 0.4rem; .undo span { display: none; } }
    @media (80rem <= width < 90rem) { :has(> .sheet) > & { gap: 0.4rem; .undo span { display: none; } } }
  }

  /* On a phone the swings or the tools take one row, and Undo shares the next. */
  @media (width <= 34rem) {
    .segmented { flex-basis: 100%; }
    button { flex: 1 1 auto; }
    @media (width <= 22rem) { .undo span { display: none; } }
  }
}

/* The sheet never covers the bench. It goes below it, or beside it where there's room. */
.sheet {
  position: absolute;
  inset: 100% 0 auto;
  container: sheet / inline-size;
  display: grid;
  grid-template: none / minmax(0, 1fr);
  grid-auto-rows: max-content;
  gap: 0.5rem;
  box-sizing: border-box;
  min-height: 26rem;
  padding: 0.8rem;
  outline: none;
  background: #150d09;
}

.sheet header { display: flex; align-items: center; gap: 0.4rem; }
.sheet h2 { flex: 1; }
.sheet p { margin: 0; }
.sheet .finding { font: italic 1.1rem/1.25 var(--font-heading); }
.sheet .small-print { font-size: 0.8rem; color: var(--faint-ink); }
.sheet.out-of-date td { color: var(--faint-ink); }
.sheet tr:has(.answer) { --row-background: #e0a94a26; }

/* At these widths the rows become cards. Their figures go side by side, to be easier to compare. */
@container sheet (width < 48rem) {
  .sheet tbody tr { display: grid; grid-template-columns: 6fr 6fr 4fr 4fr 6fr 5fr; gap: 0.2rem 0; padding: 0.5rem; }
  .sheet td { grid-row: 1; width: auto; margin: 0; padding: 0; white-space: nowrap; }
  .sheet td:first-child { grid-column: 1; }
  .sheet td.card-top { grid-column: 2 / span 2; }
  .sheet td:last-child { grid-column: 4 / -1; justify-self: end; }
  .sheet td.figure { grid-area: 2 / auto; display: block; text-align: left; }
  .sheet td.figure::before { position: static; float: none; display: block; width: auto; margin: 0; font-size: 0.75rem; }
}

@media (width >= 80rem) {
  .bench:has(.sheet) { --side-width: clamp(12.5rem, 14vw, 19rem); margin-right: var(--sheet-width); }
  .sheet { position: fixed; inset: 0 0 0 auto; min-height: 0; width: var(--sheet-width); overflow-y: auto; border-left: 1px solid var(--hairline); }
}

/* A narrow window keeps the coin and the hammer in view, and scrolls to the rest. */
@media (max-width: 60rem) {
  .bench {
    grid-template:
      "header      header"
      "stage-front stage-back"
      "section     section" clamp(9.5rem, 32vw, 15rem)
      "footer      footer"
      "lenses      lenses"
      "aside-front aside-back"
      "unsaved     unsaved"
      "blank       ledger"
      "apprentice  apprentice"
      "tray        tray"
      / minmax(0, 1fr) minmax(0, 1fr);
    gap: 0.7rem;
    height: auto;
    min-height: 100dvh;
    padding: 0.8rem 0.7rem;
    align-content: start;
  }

  .bench > header { display: block; margin: 0; }
  .bench > header p { min-height: 3.8em; margin-top: 0.3rem; font-size: 1.05rem; }
  .section { margin-top: 1.5rem; }
  .waiting { margin: 0.8rem 0 0; }
  .lenses, .tray { justify-self: center; }
  .tray { grid-area: tray; max-width: 100%; }
  .aside { justify-content: start; }
  .aside .slot { align-self: center; max-width: 13rem; }

  /* The notice goes under the dies' fields, or in the title's place while they're being carved. */
  .unsaved { justify-self: stretch; margin-right: 0; font-size: 0.78rem; }
  .bench:has(.unsaved) > header { padding-top: 0; }
  .bench:has(.unsaved):has(.engraving) h1 { opacity: 0; }
  .bench:not(:has(.engraving)) .unsaved { grid-area: unsaved; margin: 0; }
}

@media (max-width: 34rem) {
  /* A finger needs a larger die to carve, so on a phone they go one above the other. */
  .bench:has(.engraving) {
    grid-template-areas:
      "header      header"
      "footer      footer"
      "stage-front stage-front"
      "stage-back  stage-back"
      "aside-front aside-back"
      "section     section"
      "lenses      lenses"
      "blank       ledger"
      "apprentice  apprentice"
      "tray        tray";
    grid-template-rows: none;
  }

  .bench:has(.engraving) .section { height: 9.5rem; }
  .large.engraving { align-self: center; width: 80%; }
}
