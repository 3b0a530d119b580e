// A shape that's long and straight, and so has two sides to cross between.
import ./geometry { Point, Segment, rounded }
import ./panel { Panel }
import ./shape { Shape }

// `axes` runs down the middle of each copy, and no edge is farther to its side than `reach`.
pub data Slit { axes: List<Segment>, reach: Int }

// That's a line or an outline whose points lie in a strip five times as long as it's wide. A line
// may wobble by no more than its own width.
pub fn slit_of(shape: Shape, panel: Panel) -> Slit? {
  (line, points) = (shape.line(), shape.points)
  end = points.max_by(point => point.squared_distance(points[0])) else never
  other_end = points.max_by(point => point.squared_distance(end)) else never
  ways = ([(other_end, end)] + shape.segments(points)).filter(((from, to)) => from != to)
  Strip { from, to, width } =
    try ways.map(way => strip_round(line, way)).min_by(strip => strip.width)
  if from.distance(to) < F64(5 * width) { return none }
  if shape.form is :stroke(most) and width > most { return none }

  copies = Shape { ..shape, points: [from, to], is_smooth: false }.lines(panel)
  Slit { axes: copies.map(ends => (ends[0], ends[1])), reach: shape.reach() + width / 2 }
}

// `from` and `to` are the middles of its ends.
data Strip { from: Point, to: Point, width: Int }

// The least strip that holds the points, and runs the same way as a segment.
fn strip_round(points: [Point], way: Segment) -> Strip {
  (origin, along) = (way.0, way.1.minus(way.0))
  aheads = points.map(point => along.dot(point.minus(origin)))
  asides = points.map(point => along.cross(point.minus(origin)))
  (left, right) = (asides.min() else never, asides.max() else never)
  scale = F64(along.dot(along))
  middle = origin.toward(origin.plus(along.turned()), F64(left + right) / 2.0 / scale)
  Strip {
    from: middle.toward(middle.plus(along), F64(aheads.min() else never) / scale),
    to: middle.toward(middle.plus(along), F64(aheads.max() else never) / scale),
    width: rounded(F64(right - left) / scale.sqrt()),
  }
}
