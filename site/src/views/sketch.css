path { stroke-linecap: round; stroke-linejoin: round; fill-rule: evenodd }

.drawn-shadow, .drawn, .handle { vector-effect: non-scaling-stroke }
.drawn-shadow { fill: none; stroke: rgb(0 0 0 / 0.6); stroke-width: 3px }
.drawn { fill: none; stroke: white; stroke-width: 1.2px }
.handle { fill: white; stroke: #222; stroke-width: 1.5px; cursor: grab }

@media (max-width: 600px) {
  .handle { transform-box: fill-box; transform-origin: center; scale: 2 }
}
