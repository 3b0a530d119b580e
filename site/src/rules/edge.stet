// The points along a layer's folded edges, and a quick way to find those that are near each other.
import ./geometry { Loop, Point, mm }
import ./necks { is_point_of }
import ./panel { most_side }

// A point of a folded edge, with its neighbors. The cloth is on the right, going from `before` to
// `after`. `shape` is the id of the shape that puts the edge here.
pub data EdgePoint { at: Point, before: Point, after: Point, shape: Int, place: Place }

// An edge is known by its first point. This is point number `index` of the `count` that it has.
pub data Place { edge: Point, index: Size, count: Size }

// This many points cover about a millimetre and a half on each side of a corner.
const corner_points = 6

// Whether two points are so few steps apart that there is only a corner between them.
pub fn EdgePoint.is_beside(self, other: EdgePoint) -> Bool {
  steps = (@place.index - other.place.index).abs()
  @place.edge == other.place.edge and min(steps, @place.count - steps) <= corner_points
}

// Whether two points are the ends of one step.
pub fn EdgePoint.is_neighbor(self, other: EdgePoint) -> Bool {
  (@after == other.at and other.before == @at) or (@before == other.at and other.after == @at)
}

// The way that the edge runs here. At a corner that's midway between its two sides, however far
// along them the neighbors are.
pub fn EdgePoint.heading(self) -> Point {
  @at.stepped(@after, 1000.0).minus(@at.stepped(@before, 1000.0))
}

// The way that is square to the edge here, and leads into the cloth.
pub fn EdgePoint.toward_cloth(self) -> Point { @heading().turned() }

// Whether the edge turns here by more than about ten degrees.
pub fn EdgePoint.is_corner(self) -> Bool {
  (arriving, leaving) = (@at.minus(@before), @after.minus(@at))
  6 * arriving.cross(leaving).abs() > arriving.dot(leaving)
}

// The point itself, or at a corner one that's a hair inside it. A line through the very point could
// touch the corner and never enter it.
pub fn EdgePoint.just_inside(self) -> Point {
  if not @is_corner() { return @at }
  @at.stepped(@at.stepped(@before, 1000.0).toward(@at.stepped(@after, 1000.0), 0.5), 3.0)
}

// A fold, with what's known about each of its points.
pub type TracedLoop {
  pub readonly fold: Loop,
  pub readonly points: List<EdgePoint>,
  pub readonly is_island: Bool,
}
  claim @points.size == @fold.size and every i, point in @points { is_point_of(point, @fold, i) }

// `shapes` has for each point the id of the shape that puts the edge there.
pub fn TracedLoop.new(fold: Loop, shapes: [Int], is_island: Bool) -> TracedLoop {
  TracedLoop { fold, points: edge_points(fold, shapes), is_island }
}

fn edge_points(points: Loop, shapes: [Int]) -> List<EdgePoint> {
  claim result.size == points.size and every i, point in result { is_point_of(point, points, i) }

  List.filled_by(points.size, i => EdgePoint {
    at: points[i],
    before: points[(i + points.size - 1) % points.size],
    after: points[(i + 1) % points.size],
    shape: shapes[i],
    place: Place { edge: points[0], index: i, count: points.size },
  })
}

const lane_width = 8 * mm

// The panel is divided into upright lanes. This orders points by their lane, and then down it.
fn rank(lane: Int, y: Int) -> Int { lane * 2 * most_side + y }
fn rank_of(point: EdgePoint) -> Int { rank(point.at.x / lane_width, point.at.y) }

// Every edge point of one layer.
pub type Survey { pub readonly points: List<EdgePoint>, ranks: List<Int> }
  claim @ranks.size == @points.size and @ranks.is_sorted()
  claim every i, point in @points {
    @ranks[i] == point.at.x / lane_width * 2 * most_side + point.at.y
  }

pub fn Survey.new(take points: List<EdgePoint>) -> Survey {
  claim every point in points { result.points.has(point) }

  var sorted = points
  sorted.sort_by_int(rank_of)
  Survey { ranks: sorted.map(rank_of), points: sorted }
}

// All the points that are within `reach` of a place both ways, and some that are farther.
pub fn Survey.near(self, place: Point, reach: Size) -> List<EdgePoint> {
  claim every point in @points {
    if is_within(point.at, place, reach) { result.has(point) }
  }

  var found = List<EdgePoint>()
  for lane in (place.x - reach) / lane_width..=(place.x + reach) / lane_width {
    invariant every point in @points {
      if is_within(point.at, place, reach) and point.at.x / lane_width < lane { found.has(point) }
    }

    found.extend(@between(rank(lane, place.y - reach), rank(lane, place.y + reach)))
  }

  found
}

spec fn is_within(point: Point, place: Point, reach: Int) -> Bool {
  -reach <= point.x - place.x <= reach and -reach <= point.y - place.y <= reach
}

fn Survey.between(self, low: Int, high: Int) -> [EdgePoint] {
  require low <= high
  claim every i, point in @points {
    if low <= @ranks[i] <= high { result.has(point) }
  }

  start = @ranks.partition_point(each => each < low)
  end = @ranks.partition_point(each => each <= high)
  @points[start..end]
}
