.cloth { stroke: rgb(0 0 0 / 0.3); stroke-width: 14 }
.stitches { fill: none; stroke-width: 70; stroke-dasharray: 22 190; pointer-events: none }
