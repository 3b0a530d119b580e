.cross-section { grid-area: section; padding: 6px 20px 10px; background: var(--paper) }

header { display: flex; flex-wrap: wrap; align-items: center; gap: 0 12px; min-height: 32px; margin-bottom: 2px }
header h2 { font-size: 1rem }
header p { flex: auto; margin: 0; font-size: 0.8rem }

/* A flag can change the length, which mustn't change where the heading wraps. */
header .extent { flex: none; width: 8.2rem; white-space: nowrap }

.rows { display: grid; grid-template-columns: auto minmax(0, 1fr); gap: 0 10px }
.label { font-size: 0.75rem; line-height: 12px; text-align: end; color: var(--muted-foreground) }
.label:first-child { line-height: 20px }

.lane { position: relative; height: 27px; overflow-x: clip }
.lane:last-child { height: 12px }
.lane > span { position: absolute; box-sizing: border-box }

.lane.above { display: flex; height: 20px; margin-bottom: 16px; outline: 1px solid var(--outline) }
.lane .band { position: static; container-type: inline-size; color: white; font-size: 0.72rem }
.lane .band.on-light { color: black }
.band span { display: block; line-height: 20px; text-align: center }

@container (max-width: 18px) {
  .band span { display: none }
}

.piece { top: 0; height: 11px; border: 1px solid var(--outline) }
.piece.folds-left { border-top-left-radius: 10px }
.piece.folds-right { border-top-right-radius: 10px }

/* A hem overlaps its piece by a pixel, so that the two are joined at the fold. */
.hem { top: 10px; height: 10px; border: 1px solid var(--outline); border-top: 0; border-radius: 0 0 10px }
.hem.left { border-radius: 0 0 0 10px }

.hem::before {
  content: "";
  position: absolute;
  inset: -1px 7px auto -1px;
  height: 2px;
  background: var(--paper);
}

.hem.left::before { inset: -1px -1px auto 7px }

/* With no room of its own, the second hem has to lie under the first. */
.hem.clashes { height: 14px }

/* The stitch goes over the fold, and down into the cloth below. */
.hem.sewn::after {
  content: "";
  position: absolute;
  z-index: 1;
  inset: -12px -3px auto auto;
  width: 7px;
  height: 34px;
  border: 1.5px solid #8c8378;
  border-left: 0;
  border-radius: 0 8px 8px 0;
}

.hem.sewn.left::after { inset: -12px auto auto -3px; scale: -1 1 }

.snip { z-index: 1; top: -7px; height: 25px; margin-left: -1px; border-left: 2px dashed var(--foreground) }

.lane > .squeeze {
  z-index: 2;
  top: -5px;
  height: 31px;
  box-sizing: content-box;
  padding: 0 5px;
  border: 2px solid var(--flag);
  border-radius: 6px;
  translate: -50%;
}

.squeeze span {
  position: absolute;
  top: -10px;
  left: 50%;
  padding: 0 4px;
  border-radius: 4px;
  translate: -50%;
  background: var(--flag);
  color: white;
  font-size: 0.7rem;
  font-weight: 600;
  line-height: 13px;
  white-space: nowrap;
}
