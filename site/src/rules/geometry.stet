// Points and lines on the panel. Every length in the program is a whole number of hundredths of a
// millimetre, measured from the panel's top left corner.
import json { Json }

pub const mm = 100

pub data Point { x: Int, y: Int }
pub Point is Json

// A closed line, whose last point is joined to its first.
pub type Loop = List<Point>

pub type Segment = (Point, Point)

pub fn rounded(length: F64) -> Int { length.round().to_int_clamped() }

// Writes a length in millimetres, to the nearest tenth.
pub fn in_mm(length: Size) -> Text {
  tenths = (length + 5) / 10
  if tenths % 10 == 0 { "{tenths / 10} mm" } else { "{tenths / 10}.{tenths % 10} mm" }
}

pub fn Point.plus(self, other: Point) -> Point { Point { x: @x + other.x, y: @y + other.y } }
pub fn Point.minus(self, other: Point) -> Point { Point { x: @x - other.x, y: @y - other.y } }
pub fn Point.dot(self, other: Point) -> Int { @x * other.x + @y * other.y }

// This is positive if `other` points to the right of this direction, as seen on the screen.
pub fn Point.cross(self, other: Point) -> Int { @x * other.y - @y * other.x }

// This direction, after a quarter turn to the right.
pub fn Point.turned(self) -> Point { Point { x: -@y, y: @x } }

pub fn Point.squared_distance(self, other: Point) -> Int {
  (@x - other.x) * (@x - other.x) + (@y - other.y) * (@y - other.y)
}

pub fn Point.distance(self, other: Point) -> F64 { F64(@squared_distance(other)).sqrt() }

// The point that is this share of the way to `other`. The share may be outside 0 to 1.
pub fn Point.toward(self, other: Point, share: F64) -> Point {
  Point { x: @x + rounded(F64(other.x - @x) * share), y: @y + rounded(F64(other.y - @y) * share) }
}

// The point that is this far toward `other`, or this one if they're the same.
pub fn Point.stepped(self, other: Point, length: F64) -> Point {
  @toward(other, length / max(@distance(other), 1.0))
}

pub fn Point.distance_to_segment(self, from: Point, to: Point) -> F64 {
  distance_to_offset(F64(@x - from.x), F64(@y - from.y), to.minus(from))
}

// The same from a hair to the right of the point, and far less below it. A point can be on an edge,
// but that place never is. So it's in just one of two shapes that meet, and they leave no crack.
pub fn Point.nudged_distance_to_segment(self, from: Point, to: Point) -> F64 {
  distance_to_offset(F64(@x - from.x) + 1e-5, F64(@y - from.y) + 1e-8, to.minus(from))
}

// How far (x, y) is from a segment that starts at the origin.
fn distance_to_offset(x: F64, y: F64, end: Point) -> F64 {
  (run, rise) = (F64(end.x), F64(end.y))
  share = ((x * run + y * rise) / max(run * run + rise * rise, 1.0)).clamp(0.0, 1.0)
  (across, down) = (x - run * share, y - rise * share)
  (across * across + down * down).sqrt()
}

// Where a segment crosses a level line. Its lower end doesn't count, so that a loop always crosses
// the line an even number of times. It's rounded up, so a point is past the crossing just when the
// place that it's nudged to is.
pub fn crossing(from: Point, to: Point, y: Int) -> Int? {
  if (from.y > y) == (to.y > y) { return none }
  (top, bottom) = if from.y < to.y { (from, to) } else { (to, from) }
  top.x + ((bottom.x - top.x) * (y - top.y)).ceil_div(bottom.y - top.y)
}

// Every place where a loop crosses a level line, in no particular order.
pub fn crossings(points: [Point], y: Int) -> List<Int> {
  var found = List<Int>()
  for i, point in points {
    if crossing(point, points[(i + 1) % points.size], y) is some(x) { found.push(x) }
  }

  found
}

pub fn surrounds(points: [Point], point: Point) -> Bool {
  crossings(points, point.y).count(x => x <= point.x) % 2 == 1
}

// The smallest upright box round some points.
pub data Bounds { left: Int, top: Int, right: Int, bottom: Int }

pub fn bounds(points: [Point]) -> Bounds {
  require not points.is_empty()
  claim every point in points { result.has(point) }

  var box = Bounds { left: points[0].x, top: points[0].y, right: points[0].x, bottom: points[0].y }
  for point in points {
    box = Bounds {
      left: min(box.left, point.x),
      top: min(box.top, point.y),
      right: max(box.right, point.x),
      bottom: max(box.bottom, point.y),
    }
  }

  box
}

pub fn Bounds.has(self, point: Point) -> Bool {
  @left <= point.x <= @right and @top <= point.y <= @bottom
}

pub fn Bounds.middle(self) -> Point { Point { x: (@left + @right) / 2, y: (@top + @bottom) / 2 } }

pub fn Bounds.holds(self, inner: Bounds) -> Bool {
  @left <= inner.left and inner.right <= @right and @top <= inner.top and inner.bottom <= @bottom
}

// Boxes that only touch don't overlap.
pub fn Bounds.overlaps(self, other: Bounds) -> Bool {
  @left < other.right and other.left < @right and @top < other.bottom and other.top < @bottom
}

pub fn Bounds.grown(self, by: Int) -> Bounds {
  Bounds { left: @left - by, top: @top - by, right: @right + by, bottom: @bottom + by }
}
