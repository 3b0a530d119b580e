// The points along a layer's folded edges, and a quick way to find those that are near each other.
import ./geometry { Loop, Point, mm }

// A point of a folded edge, with its neighbors. The cloth is on the right, going from `before` to
// `after`. `shape` is the id of the shape that puts the edge here.
pub data EdgePoint { at: Point, before: Point, after: Point, shape: Int, place: Place }

// An edge is known by its first point. This is point number `index` of the `count` that it has.
pub data Place { edge: Point, index: Size, count: Size }

// This many points cover about a millimetre and a half on each side of a corner.
const corner_points = 6

// Whether two points are so few steps apart that there is only a corner between them.
pub fn EdgePoint.is_beside(self, other: EdgePoint) -> Bool {
  steps = (@place.index - other.place.index).abs()
  @place.edge == other.place.edge and min(steps, @place.count - steps) <= corner_points
}

pub fn edge_points(points: Loop, shape_at: fn(Point) -> Int) -> List<EdgePoint> {
  List.filled_by(points.size, i => EdgePoint {
    at: points[i],
    before: points[(i + points.size - 1) % points.size],
    after: points[(i + 1) % points.size],
    shape: shape_at(points[i]),
    place: Place { edge: points[0], index: i, count: points.size },
  })
}

// Every edge point of one layer, from left to right.
pub type Survey { pub readonly points: List<EdgePoint> }
  claim @points.is_sorted_by(point => point.at.x)

pub fn Survey.new(take points: List<EdgePoint>) -> Survey {
  claim every point in points { result.points.has(point) }

  Survey { points: points.sorted_by(point => point.at.x) }
}

// The start and end of a run of `points` that has all those within `reach` of a place.
pub fn Survey.near(self, place: Point, reach: Size) -> (Size, Size) {
  claim result.0 <= result.1 <= @points.size
  claim every i, point in @points {
    if place.x - reach <= point.at.x <= place.x + reach { result.0 <= i < result.1 }
  }

  start = @points.partition_point(point => point.at.x < place.x - reach)
  end = @points.partition_point(point => point.at.x <= place.x + reach)
  (start, end)
}

// Traced edges wobble by about this much, which mustn't be taken for a tight curve.
const wobble = F64(mm) / 25.0

// Where the scissors go, for this point of a fold. That's one allowance into the opening, unless
// the middle of the opening comes first. So a narrow channel is slit along its middle, and the cut
// runs into each corner, which is the snip that lets the cloth turn there.
pub fn Survey.cutting_point(self, point: EdgePoint, allowance: Size) -> Point {
  length = point.before.distance(point.after)
  if length == 0.0 { return point.at }
  along = point.after.minus(point.before)
  inward = Point { x: along.y, y: -along.x }

  // This shrinks to the radius of the largest empty circle that touches the edge here.
  var room = F64(allowance)
  (start, end) = @near(point.at, 2 * allowance)
  for other in @points[start..end] {
    if (other.at.y - point.at.y).abs() > 2 * allowance { continue }
    ahead = F64(inward.dot(other.at.minus(point.at))) / length - wobble
    if ahead > 0.0 {
      room = min(room, F64(point.at.squared_distance(other.at)) / (2.0 * ahead))
    }
  }

  point.at.toward(point.at.plus(inward), room / length)
}
