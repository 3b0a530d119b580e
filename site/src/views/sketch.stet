// What is drawn over the face while she designs. It all goes in an <svg> in the panel's units.
import ../rules/design { Design }
import ../rules/field { border }
import ../rules/geometry { Point }
import ../rules/panel { Panel }
import ../rules/shape { Shape }
import ./paths

// The finished face, painted straight from the shapes as wide strokes. Working out the cuts takes
// too long to do at every move of a drag, so this stands in until the shape is let go.
pub view QuickFace(design: Design, held: Shape) {
  live top = design.layers[0].dye.color

  // An <svg> of its own cuts off the copies that run past the panel.
  <svg class="quick-face" width={design.panel.width} height={design.panel.height}>
    <rect width={design.panel.width} height={design.panel.height} fill={@top}/>
    for shape in design.shapes {
      <PaintedShape design={design} shape={if shape.id == held.id { held } else { shape }}/>
    }
    <rect
      width={design.panel.width}
      height={design.panel.height}
      fill="none"
      stroke={@top}
      stroke-width={2 * border}
    />
  </svg>
}

view PaintedShape(design: Design, shape: Shape) {
  live lines = shape.lines(design.panel).map(line => path_of(shape, line))

  for i, ring in reverse shape.rings() key i {
    color = design.layers[ring.shows].dye.color
    for n, line in @lines key n {
      <path
        d={line}
        stroke={color}
        stroke-width={2 * ring.reach}
        fill={if shape.is_closed() { color } else { "none" }}
      />
    }
  }
}

// A dot's path is closed too, since one with a single point and no length isn't drawn.
fn path_of(shape: Shape, line: [Point]) -> Text {
  if shape.is_closed() or line.size == 1 { "{paths.line(line)}Z" } else { paths.line(line) }
}

// The selected shape's line, and its points. `scale` is the size of a handle.
pub view Handles(shape: Shape, panel: Panel, scale: F64) {
  live lines = shape.lines(panel).map(line => path_of(shape, line)).join("")

  <svg width={panel.width} height={panel.height}>
    <path class="drawn-shadow" d={@lines}/>
    <path class="drawn" d={@lines}/>
  </svg>
  <Points points={shape.points} scale={scale}/>
}

view Points(points: [Point], scale: F64) {
  for i, point in points key i {
    <circle class="handle" cx={point.x} cy={point.y} r={140.0 * scale}/>
  }
}

// The shape that she is drawing. A freehand `trail` has no handles.
pub view Draft(corners: [Point], trail: [Point], scale: F64) {
  live line = paths.line(if corners.is_empty() { trail } else { corners })

  <path class="drawn-shadow" d={@line}/>
  <path class="drawn" d={@line}/>
  <Points points={corners} scale={scale}/>
}
