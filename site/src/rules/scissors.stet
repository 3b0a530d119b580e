// Finds the cutting line, which has to stay out of the cloth that's to be kept.
import ./edge { EdgePoint, Survey }
import ./geometry { Point, mm, rounded }

// Traced edges wobble by about this much, which mustn't be taken for a tight curve.
const wobble = F64(mm) / 25.0

// Two edges that are this near may have been traced across each other.
const hairline = 2.5

// Two points that are this near all but touch.
const touching = 2.0 * wobble

// No two neighbors on an edge are farther apart than this.
const longest_step = 80

// Where the scissors go, for this point of a fold. That's one allowance into the opening, unless
// the middle of the opening comes first. So a narrow channel is slit along its middle, and the cut
// runs into each corner, which is the snip that lets the cloth turn there.
pub fn cutting_point(point: EdgePoint, layer: Survey, allowance: Size) -> Point {
  along = point.heading()
  length = F64(along.dot(along)).sqrt()
  if length == 0.0 or doubles_back(point) { return point.at }
  frame = Frame { origin: point.at, x: F64(along.x) / length, y: F64(along.y) / length }

  // This shrinks to the radius of the largest empty circle that touches the edge here.
  var room = F64(allowance)
  for other in layer.near(frame.point_ahead(room), allowance + longest_step / 2) {
    gap = point.at.squared_distance(other.at)
    ahead = frame.ahead(other.at) - wobble
    if ahead > 0.0 { room = min(room, F64(gap) / (2.0 * ahead)) }

    // The circle could slip between the points of an edge that's this near, or take it for wobble.
    if gap >= longest_step * longest_step or other == point or point.is_neighbor(other) { continue }
    room = min(room, min(room_before(other, frame), room_to_pass(other, point, frame)))
  }

  frame.point_ahead(max(room, 0.0))
}

// Measures from a point of an edge, along it and into the opening. (x, y) is the edge's heading,
// and has a length of 1.
data Frame { origin: Point, x: F64, y: F64 }

fn Frame.along(self, place: Point) -> F64 {
  F64(place.x - @origin.x) * @x + F64(place.y - @origin.y) * @y
}

fn Frame.ahead(self, place: Point) -> F64 {
  F64(place.x - @origin.x) * @y - F64(place.y - @origin.y) * @x
}

fn Frame.point_ahead(self, distance: F64) -> Point {
  @origin.plus(Point { x: rounded(@y * distance), y: rounded(-@x * distance) })
}

// At a tip that's as fine as a hair for some way, the edge doesn't show which side is cloth.
fn doubles_back(point: EdgePoint) -> Bool {
  (back, on) = (point.before.minus(point.at), point.after.minus(point.at))
  longer = F64(max(back.dot(back), on.dot(on))).sqrt()
  F64(back.cross(on).abs()) < hairline * longer and F64(back.dot(on)) > 2.0 * hairline * longer
}

// Half the way to the edge on either side of `other`, if that's straight ahead and faces this one.
fn room_before(other: EdgePoint, frame: Frame) -> F64 {
  for (from, to) in [(other.before, other.at), (other.at, other.after)] {
    (start, end) = (frame.along(from), frame.along(to))
    if start < 0.0 or end >= 0.0 { continue }
    ahead = (start * frame.ahead(to) - end * frame.ahead(from)) / (start - end)
    if ahead > -hairline { return ahead / 2.0 }
  }

  F64.infinity()
}

// How far out the scissors can be, and not clip `other` on their way to the next cutting point.
// Where it all but touches a point of this edge, that point alone is held back.
fn room_to_pass(other: EdgePoint, point: EdgePoint, frame: Frame) -> F64 {
  along = frame.along(other.at)
  (neighbor, sign) = if along < 0.0 { (point.before, -1.0) } else { (point.after, 1.0) }

  // These are into the opening, from the step to that neighbor.
  heights = [other.at, other.before, other.after].map(place => {
    sign * F64(place.minus(point.at).cross(neighbor.minus(point.at))) / point.at.distance(neighbor)
  })

  is_over_step = heights[0] > -hairline
    and along.abs() < frame.along(neighbor).abs()
    and neighbor.distance(other.at) >= touching
  is_in_the_way = heights.any(height => height > hairline)
    and (is_over_step or point.at.distance(other.at) < touching)
  if is_in_the_way { frame.ahead(other.at) } else { F64.infinity() }
}
