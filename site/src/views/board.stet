// The panel on the table: its face, and the marks that lie over it.
import ../rules/geometry { panel_height, panel_width }
import ../rules/pattern { Step }
import ../rules/section { Line }
import ../state/room
import ../state/slice
import ../state/studio
import ./face { Face }
import ./narrow_places { FlagMark }
import ./paths

pub view Board() {
  <div class="board">
    <svg
      id="face"
      viewBox="0 0 {panel_width} {panel_height}"
      role="img"
      aria-label="The face of the panel"
    >
      <Face pattern={studio.pattern} dyes={studio.dyes} time={room.time}/>
      if room.step is some(step) { <StepMarks step={step}/> }
      for i, flag in studio.pattern.flags key i { <FlagMark number={i + 1} flag={flag}/> }
      <SectionLine line={slice.line}/>
    </svg>
  </div>
}

// The line that the step will follow, and as much of it as the scissors have cut.
view StepMarks(step: Step) {
  live cut = studio.pattern.cuts[step.cut]
  live lines = @cut.edges.map(edge => if step.act is :cut { edge.cutting_line } else { edge.fold })
  live guide = paths.loops(@lines)
  live percent = step.done_by(room.time)

  <path class="chalk-shadow" d={@guide}/>
  <path class="chalk" d={@guide}/>
  if step.act is :cut and @percent > 0 {
    <path
      class="snipped"
      d={@lines.map(line => paths.line(paths.part_of(line, @percent))).join("")}
    />
  }
}

view SectionLine(line: Line) {
  <path class="section-shadow" d={paths.line([line.from, line.to])}/>
  <path class="section-line" d={paths.line([line.from, line.to])}/>
  for (letter, end) in [("A", line.from), ("B", line.to)] key letter {
    <g class="section-end" transform="translate({end.x} {end.y})">
      <circle r="280"/>
      <text>{letter}</text>
    </g>
  }
}
