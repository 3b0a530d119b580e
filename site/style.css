@import "stet/look";

@palette { color: #b0182b; gray: warm }

:root {
  --font-heading: "Iowan Old Style", "Palatino Linotype", Palatino, Georgia, serif;
  --table: light-dark(#efe6d6, #2b2522);
  --paper: light-dark(#fbf7ef, #38312d);
  --outline: light-dark(rgb(0 0 0 / 0.3), rgb(255 255 255 / 0.4));
  --flag: #c2410c;
}

:is(.bar, main) :is(h1, h2, h3) { margin-block: 0 }
.app { display: flex; flex-direction: column; min-height: 100dvh }

/* The bar is edged with the sawtooth that borders many molas. */
.bar {
  display: flex;
  flex-wrap: wrap;
  align-items: center;
  gap: 4px 24px;
  padding: 6px 16px 14px;
  background:
    conic-gradient(from 135deg at 50% 0, #b0182b 90deg, #fcd01f 0) bottom / 16px 8px repeat-x,
    var(--background);
}

.bar .actions { display: flex; flex: 1 1 21rem; gap: 2px; max-width: 30rem; margin-left: auto }
.bar [role="tablist"] { margin: 0 }
.bar h1 { font-size: 1.25rem; white-space: nowrap }

main, [role="tabpanel"] { display: flex; flex: 1; flex-direction: column; min-height: 0; margin: 0; padding: 0 }

/* On a phone these are one column. */
.workroom { display: flex; flex: 1; flex-direction: column }
.table { position: relative; display: flex; padding: 12px 12px 50px; background: var(--table) }
.controls { display: grid; gap: 8px; padding: 12px 16px 8px }
.panel { display: flex; flex-direction: column; gap: 16px; padding: 8px 16px 24px }
.app .panel h3 { display: flex; align-items: center; gap: 8px; margin-bottom: 6px; font-size: 1rem }

@media screen and (min-width: 860px) {
  .app { height: 100dvh; min-height: 560px }

  .workroom {
    display: grid;
    min-height: 0;
    grid-template:
      "table controls" auto
      "table panel" minmax(0, 1fr)
      "section panel" auto / minmax(0, 1fr) 368px;
  }

  .table { grid-area: table; container-type: size; padding: 14px 50px }
  .controls { grid-area: controls }
  .panel { grid-area: panel; position: relative; overflow-y: auto }
}

.swatch {
  display: inline-block;
  flex: none;
  width: 1.1em;
  height: 1.1em;
  border-radius: 3px;
  box-shadow: inset 0 0 0 1px var(--outline);
}

.panel h3 .end { margin-left: auto; font-weight: 400; letter-spacing: 0 }
.name-field { flex: 1; width: 0; min-width: 5rem; font-weight: 600 }
.hint { margin: 0; color: var(--muted-foreground); font-size: 0.82rem }
.cloths > li { margin: 0; padding-block: 2px }
.cut-steps .name:has(.swatch) { white-space: nowrap }
.cut-steps .name .swatch { margin-right: 8px; vertical-align: -0.2em }

/* The zoom buttons sit on the table, where they hide none of the cloth. */
.table .zoomable { position: static }
.table .zoomable-frame { border-radius: 0 }
.table .zoomable-fit { width: var(--face-width); margin-inline: auto }

@media screen and (min-width: 860px) {
  .table .zoomable-buttons { flex-direction: column }
}

@page { size: landscape; margin: 9mm }

@media print {
  .app, main, [role="tabpanel"] { display: block; min-height: 0 }
  .bar { display: none }
}
dialog h2:focus-visible { outline: none }
