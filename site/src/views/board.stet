// The panel on the table: its face, and what lies over that.
import extra/zoomable { Zoom, Zoomable }
import ../rules/framing
import ../rules/geometry { Point }
import ../rules/pattern { Step }
import ../rules/section { Line }
import ../state/crosshair
import ../state/hand { contact_of }
import ../state/pen
import ../state/room
import ../state/selection
import ../state/slice
import ../state/studio
import ./crosshair_keys { Crosshair, CrosshairKeys }
import ./face { Face }
import ./narrow_places { FlagMark }
import ./paths
import ./pinch { PinchToZoom }
import ./probe { Probe }
import ./sketch { Draft, Handles, QuickFace }

pub view Board() {
  var zoom = Zoom.new()
  var hovered: Point? = none
  var uses_keys = false

  live probed: Point? = if @uses_keys { crosshair.at } else { @hovered }
  live scale = framing.handle_scale(studio.panel, @zoom)

  task show_whole_panel {
    restart on studio.panel

    @zoom = Zoom.new()
  }

  // A press that takes hold of nothing is left to the frame round the face, which pans.
  fn press(event: PointerEvent) {
    if event.button == 0 and hand.take_hold(contact_of(event)) {
      event.stop_propagation()
    } else if @zoom.scale == 1.0 and room.mode is :design {
      selection.select(none)
    }
  }

  <PinchToZoom
    class="board"
    style.--face-width="{100.0 * framing.width_share(studio.panel)}%"
    style.--face-height="{100.0 * framing.height_share(studio.panel)}%"
    zoom={edit @zoom}
  >
    <Zoomable
      class="frame"
      label="The panel"
      zoom={edit @zoom}
      most={framing.most_zoom(studio.panel)}
      fills
    >
      <svg
        id="face"
        class.drawing={pen.kind is not none}
        viewBox="0 0 {studio.panel.width} {studio.panel.height}"
        style.--line-weight={framing.line_weight(studio.panel, @zoom)}
        role="img"
        aria-label="The face of the panel"
        on.pointerdown={press(event)}
        on.pointermove={
          hand.follow(contact_of(event))
          @hovered = contact_of(event).at
        }
        on.pointerleave={@hovered = none}
        on.pointerup={hand.let_go(contact_of(event))}
        on.pointercancel={hand.abandon()}
        on.dblclick={hand.double_click(contact_of(event))}
      >
        <Face pattern={studio.pattern} dyes={studio.dyes} time={room.time}/>
        if hand.held is some(shape) {
          <QuickFace design={studio.design} held={shape}/>
          <Handles shape={shape} panel={studio.panel} scale={@scale}/>
        } else if pen.kind is not none {
          <Draft corners={pen.corners} trail={hand.trail} scale={@scale}/>
        } else {
          <Overlay scale={@scale}/>
        }
        if @uses_keys { <Crosshair scale={@scale}/> }
      </svg>
    </Zoomable>
    <CrosshairKeys
      is_active={edit @uses_keys}
      on.key={@zoom = framing.centered_on(crosshair.at, studio.panel, @zoom)}
    />
    if @probed is some(point) and hand.held is none { <Probe point={point}/> }
  </PinchToZoom>
}

view Overlay(scale: F64) {
  if room.step is some(step) { <Chalk step={step}/> }
  for i, flag in studio.pattern.flags key i { <FlagMark number={i + 1} flag={flag} scale={scale}/> }
  <SectionLine line={slice.line} scale={scale}/>
  if room.mode is :design and selection.shape is some(shape) {
    <Handles shape={shape} panel={studio.panel} scale={scale}/>
  }
}

// The line that the step will follow, and as much of it as the scissors have cut.
view Chalk(step: Step) {
  live cut = studio.pattern.cuts[step.cut]
  live lines = @cut.edges.map(edge => if step.act is :cut { edge.cutting_line } else { edge.fold })
  live guide = paths.loops(@lines)
  live percent = step.done_by(room.time)

  <path class="chalk-shadow" d={@guide}/>
  <path class="chalk" d={@guide}/>
  if step.act is :cut and @percent > 0 {
    <path
      class="snipped"
      d={@lines.map(line => paths.line(paths.part_of(line, @percent))).join("")}
    />
  }
}

view SectionLine(line: Line, scale: F64) {
  <path class="section-shadow" d={paths.line([line.from, line.to])}/>
  <path class="section-line" d={paths.line([line.from, line.to])}/>
  for (letter, end) in [("A", line.from), ("B", line.to)] key letter {
    <g class="section-end" transform="translate({end.x} {end.y}) scale({scale})">
      <circle r="280"/>
      <text>{letter}</text>
    </g>
  }
}
