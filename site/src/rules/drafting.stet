// Makes a new shape from the points that she has drawn.
import ./curves { simplified }
import ./design { Design }
import ./geometry { Point, mm }
import ./shape { Channel, Form, Shape, most_points }

pub table Kind | label: Str | least_points: Size {
  outline      | "Outline"  | 3
  line         | "Line"     | 2
  dot          | "Dot"      | 1
}

// Its widths suit her allowance, so that it can be hemmed as it is. It's none if there are too few
// points, or too many.
pub fn new_shape(design: Design, kind: Kind, points: [Point], is_smooth: Bool = false) -> Shape? {
  if not (kind.least_points <= points.size <= most_points) { return none }

  width = 2 * design.allowance + mm
  form: Form = match kind {
    :outline => :outline
    :line => :stroke(width)
    :dot => :stroke(2 * width)
  }

  // With only two cloths there's none to show between the fill and the top.
  fill = min(design.base(), 2)
  channels: List<Channel> = if fill == 2 {
    [Channel { width: 2 * design.allowance, shows: 1 }]
  } else {
    []
  }

  Shape {
    id: 0,
    name: unused_name(design, kind),
    form,
    points: points.map(point => design.panel.nearest(point)),
    fill,
    channels,
    is_smooth,
  }
}

fn unused_name(design: Design, kind: Kind) -> Text {
  var number = 1
  while design.shapes.any(shape => shape.name == "{kind.label} {number}") { number += 1 }
  "{kind.label} {number}"
}

// Thins a freehand trail to a few points, which a smooth curve will pass through.
pub fn thinned(trail: [Point], kind: Kind) -> List<Point> {
  var tolerance = 0.7 * F64(mm)
  var points = simplified(trail, tolerance)
  while points.size > most_points {
    tolerance *= 1.5
    points = simplified(trail, tolerance)
  }

  // An outline that ends about where it began would otherwise have a kink there.
  if kind is :outline
      and points.size > 1
      and points[0].distance(points[points.size - 1]) < F64(5 * mm) {
    points.pop()
  }

  points
}
