.board { display: grid; grid-template: 100% / 100%; width: min(100%, 150cqh); aspect-ratio: 3 / 2; margin: auto }
.board::before, .frame { grid-area: 1 / 1 }

/* The panel's shadow is outside the frame, which would cut it off. */
.board::before {
  content: "";
  width: var(--face-width);
  height: var(--face-height);
  margin: auto;
  box-shadow: 0 0 0 1px var(--outline), 0 6px 18px rgb(40 20 10 / 0.25);
}

/* A handle or a number may hang over the edge of a narrow panel. */
svg { display: block; width: 100%; overflow: visible; user-select: none; touch-action: none }

.chalk-shadow, .chalk, .snipped { fill: none; stroke-linejoin: round; pointer-events: none }
.chalk-shadow { stroke: rgb(0 0 0 / 0.55); stroke-width: calc(55 * var(--line-weight)) }
.chalk { stroke: white; stroke-width: calc(40 * var(--line-weight)); stroke-dasharray: calc(130 * var(--line-weight)) calc(90 * var(--line-weight)) }
.snipped { stroke: white; stroke-width: calc(65 * var(--line-weight)); stroke-linecap: round }

.section-shadow { stroke: rgb(0 0 0 / 0.7); stroke-width: calc(70 * var(--line-weight)) }
.section-line { stroke: white; stroke-width: calc(30 * var(--line-weight)) }
.section-end { cursor: move }
.section-end circle { fill: white; stroke: #222; stroke-width: 35 }

text { fill: #222; font-size: 350px; font-weight: 700; text-anchor: middle; dominant-baseline: central }
.drawing { cursor: crosshair }

@media (max-width: 600px) {
  .section-end > * { scale: 1.8 }
  .chalk-shadow, .snipped { stroke-width: calc(100 * var(--line-weight)) }
  .chalk { stroke-width: calc(75 * var(--line-weight)); stroke-dasharray: calc(240 * var(--line-weight)) calc(140 * var(--line-weight)) }
}
