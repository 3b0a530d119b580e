.board {
  width: min(100%, 150cqh);
  margin: auto;
  box-shadow: 0 0 0 1px var(--outline), 0 6px 18px rgb(40 20 10 / 0.25);
}

svg { display: block; width: 100%; user-select: none; touch-action: none }

.chalk-shadow, .chalk, .snipped { fill: none; stroke-linejoin: round; pointer-events: none }
.chalk-shadow { stroke: rgb(0 0 0 / 0.55); stroke-width: 55 }
.chalk { stroke: white; stroke-width: 40; stroke-dasharray: 130 90 }
.snipped { stroke: white; stroke-width: 65; stroke-linecap: round }

.section-shadow { stroke: rgb(0 0 0 / 0.7); stroke-width: 70 }
.section-line { stroke: white; stroke-width: 30 }
.section-end { cursor: move }
.section-end circle { fill: white; stroke: #222; stroke-width: 35 }

text { fill: #222; font-size: 350px; font-weight: 700; text-anchor: middle; dominant-baseline: central }
.drawing { cursor: crosshair }

@media (max-width: 600px) {
  .section-end > * { scale: 1.8 }
  .chalk-shadow, .snipped { stroke-width: 100 }
  .chalk { stroke-width: 75; stroke-dasharray: 240 140 }
}
