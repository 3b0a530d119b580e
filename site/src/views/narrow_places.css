/* It has room for the two lines that a small phone may need. */
.verdict { display: flex; align-items: center; gap: 6px; height: 2em; margin: 0; font-weight: 600; line-height: 1; color: light-dark(var(--flag), #ffa36b) }
.verdict button { color: inherit; font: inherit; text-decoration: underline }
.verdict.clear { color: light-dark(#0b6b3b, #7fdca8) }

/* Its height never depends on the flags. Even at the end of the page, one that shrank would scroll
   the controls above it. */
.flag-list { flex: 1 0 17rem; contain: size; overflow-y: auto; scroll-margin-block: 16px }
.flag-list.for-step { flex: 0 0 9rem }
.no-flags { margin: 0; padding: 10px; border: 1px dashed var(--outline); border-radius: var(--radius); font-size: 0.85rem }
.for-step .no-flags { display: grid; place-items: center; height: 100%; text-align: center }

.flags { display: grid; gap: 8px; margin: 0; padding: 0; list-style: none }

.flags li {
  display: flex;
  gap: 10px;
  margin: 0;
  padding: 10px;
  border-radius: var(--radius);
  background: color-mix(in srgb, var(--flag) 12%, var(--background));
  overflow-wrap: anywhere;
}

.flags p { margin: 0 0 8px; font-size: 0.85rem }
.remedies { display: flex; flex-wrap: wrap; gap: 4px }
.remedies button { background: var(--background); white-space: normal }

.number-disc {
  flex: none;
  width: 22px;
  height: 22px;
  border-radius: 50%;
  background: var(--flag);
  color: white;
  font-size: 0.8rem;
  font-weight: 700;
  line-height: 22px;
  text-align: center;
}

.flag-mark { pointer-events: none }
.halo { fill: none; stroke: var(--mark, white); stroke-width: 90; stroke-linecap: round }
.marks { fill: none; stroke: var(--flag); stroke-width: 22 }
.leader { stroke: var(--mark, white); stroke-width: 45 }
circle { fill: var(--flag); stroke: white; stroke-width: 55 }
text { fill: white; font-size: 380px; font-weight: 700; text-anchor: middle; dominant-baseline: central }

@media screen and (max-width: 600px) {
  .pin > * { scale: 1.7 }
}
