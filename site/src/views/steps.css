.orders { display: flex }
.orders button { flex: 1 }

.transport { display: flex; gap: 6px }
.transport .next { flex: 1; width: 0; padding-inline: 0 }
.transport .play { min-width: 5.6rem }

.timeline { position: relative; height: 30px }
.track { position: absolute; inset: 11px 5px 7px; display: flex; gap: 1px }
.track span { position: relative; flex: 1; box-shadow: inset 0 0 0 1px var(--outline) }

.track .flagged::before {
  content: "";
  position: absolute;
  top: -9px;
  left: -5px;
  border: 5px solid transparent;
  border-top: 8px solid var(--flag);
}

.timeline input {
  position: absolute;
  inset: 4px 0 0;
  width: 100%;
  height: 26px;
  margin: 0;
  border-radius: 0;
  overflow: visible;
  appearance: none;
  background: none;
  cursor: pointer;
}

.timeline input::-webkit-slider-thumb {
  appearance: none;
  width: 10px;
  height: 24px;
  border: 2px solid var(--foreground);
  border-radius: 5px;
  background: white;
  box-shadow: none;
}

.timeline input::-moz-range-thumb {
  width: 6px;
  height: 20px;
  border: 2px solid var(--foreground);
  border-radius: 5px;
  background: var(--background);
}

/* Most instructions fit this height, so the list below doesn't jump at every step. */
.step { display: grid; gap: 4px; align-content: start; min-height: 8.6rem }
.step h2 { font-size: 1.25rem; overflow-wrap: anywhere }
.step p { margin: 0 }
.count { font-size: 0.8rem }

.cut-steps ol { margin: 0; padding: 0; list-style: none }
.cut-steps li { display: flex; align-items: center; gap: 2px; margin: 0 }

/* A name leaves room for its badge, so that it wraps the same way without one. */
.cut-steps .name { position: relative; flex: 1; min-width: 0; padding-inline-end: 3.2rem; overflow-wrap: anywhere }
.cut-steps .badge { position: absolute; inset: 50% 0 auto auto; padding-inline: 3px; translate: 0 -50% }
.cut-steps h3 { overflow-wrap: anywhere }
.cut-steps .done { color: var(--muted-foreground); text-decoration: line-through }
.cut-steps [aria-current="step"] { background: var(--foreground); color: var(--background) }
