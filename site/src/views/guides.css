.sheet { box-sizing: content-box; width: 240mm; background: white; color: black; font-size: 10pt; print-color-adjust: exact }
.sheet :is(h2, h3) { display: flex; align-items: center; gap: 2mm; overflow-wrap: anywhere }
.sheet p { margin-block: 0 }

.summary { display: grid; grid-template-columns: 3fr 2fr; gap: 10mm }
.summary h2 { font-size: 20pt }
.summary h3 { font-size: 11pt }
.summary ol { margin: 1mm 0 3mm; padding-left: 7mm }
.summary li { margin: 0 }
.summary .cautions { margin-top: 3mm; color: var(--flag); font-weight: 600 }
.summary .joining { margin-top: 2mm }
.summary .by-shape { margin-top: 3mm }
.summary .unnumbered { list-style: disc }
.sheet-count { margin-left: auto; font-weight: 400 }
.finished { display: block; width: 100%; aspect-ratio: 3 / 2; margin-block: 3mm }

header { display: flex; align-items: center; justify-content: space-between; gap: 6mm; min-height: 11mm }
header h2 { flex: none; font-size: 15pt }
header p { margin-left: auto }
.sheet .map { flex: none; width: auto; max-width: 40mm; height: 13mm; margin-bottom: 2mm; overflow: visible }
.map rect { fill: none; stroke: #777; stroke-width: 1px; vector-effect: non-scaling-stroke }
.map .here { fill: #1c4fb8 }
.template { display: block; width: 240mm; max-width: none; height: 160mm; --mark: #f6b48c }

.panel-edge { fill: none; stroke: black; stroke-width: 50; clip-path: inset(0) fill-box }
.basting { fill: none; stroke: #777; stroke-width: 20; stroke-dasharray: 500 300 }
.hem { fill-rule: evenodd; fill-opacity: 0.25 }
.waste { fill: #ddd; fill-rule: evenodd }
.cutting { fill: none; stroke: black; stroke-width: 25; stroke-linejoin: round }
.folding { fill: none; stroke: black; stroke-width: 15; stroke-dasharray: 110 70 }
.above { fill: none; stroke: #999; stroke-width: 20; stroke-dasharray: 20 70 }
.whole { fill: #555; text-anchor: middle }
.join-disc { fill: #1c4fb8; fill-opacity: 0.15 }
.join-quarters { fill: #1c4fb8; fill-opacity: 0.65 }

.cut-number {
  font-size: 280px;
  font-weight: 700;
  text-anchor: middle;
  stroke: white;
  stroke-width: 70;
  paint-order: stroke;
}

.leaders { fill: none; stroke: var(--mark); stroke-width: 36 }
.flag-number rect { fill: var(--flag); stroke: white; stroke-width: 44 }
.flag-number text { fill: white; font-size: 304px; font-weight: 700; text-anchor: middle; dominant-baseline: central }

footer { display: flex; align-items: center; gap: 4mm; height: 10mm; font-size: 8.5pt; white-space: nowrap }
footer i { display: inline-block; width: 6mm; margin-right: 1.5mm; vertical-align: middle }
.key-cutting { border-top: 0.4mm solid black }
.key-folding { border-top: 0.2mm dashed black }
.key-waste { height: 3mm; background: #ddd }
.key-above { border-top: 0.3mm dotted #999 }
.key-basting { height: 0.3mm; background: linear-gradient(90deg, #777 40%, white 0 60%, #777 0) }
.key-join { display: inline-block; width: 4mm; height: 4mm; margin-right: 1.5mm; vertical-align: middle }
footer .key-flag { width: 3mm; height: 3mm; border-radius: 50%; background: var(--flag) }

.ruler {
  flex: none;
  box-sizing: border-box;
  width: 50mm;
  margin-left: auto;
  border: solid black;
  border-width: 0 1px 1px;
  text-align: center;
}

@media screen {
  .guides { display: flex; flex: 1; flex-direction: column; min-height: 0; background: var(--table) }
  .print-bar { display: flex; flex-wrap: wrap; align-items: center; gap: 8px 16px; padding: 10px 16px; background: var(--background) }
  .print-bar .hint { flex: 1 1 14rem }
  .sheets { padding: 0 16px; overflow: auto }
  .sheet { margin: 20px auto; padding: 8mm 10mm; box-shadow: 0 2px 10px rgb(40 20 10 / 0.25) }
}

@media screen and (max-width: 1030px) { .sheet { zoom: 0.55 } }
@media screen and (max-width: 590px) { .sheet { zoom: 0.33 } }

@media print {
  .print-bar { display: none }
  .sheet { margin-inline: auto }
  .guide { break-before: page; break-inside: avoid }
}
