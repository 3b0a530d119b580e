// Rounds the corners off a line, and takes the spare points out of one.
import ./geometry { Point, mm, rounded }

// A smooth curve that passes through every one of the points.
pub fn smoothed(points: [Point], is_closed: Bool) -> List<Point> {
  if points.size < 3 { return points.list() }

  var curve = List<Point>()
  for i in 0..(if is_closed { points.size } else { points.size - 1 }) {
    (from, to) = (points[i], neighbor(points, i + 1, is_closed))
    leaving = heading(neighbor(points, i - 1, is_closed), from, to)
    arriving = heading(neighbor(points, i + 2, is_closed), to, from)
    pieces = (rounded(from.distance(to)) / (2 * mm)).clamp(4, 24)
    for piece in 0..pieces {
      share = F64(piece) / F64(pieces)
      curve.push(Point {
        x: spline(from.x, to.x, leaving.x, -arriving.x, share),
        y: spline(from.y, to.y, leaving.y, -arriving.y, share),
      })
    }
  }

  if not is_closed { curve.push(points[points.size - 1]) }
  curve
}

fn neighbor(points: [Point], at: Int, is_closed: Bool) -> Point {
  require not points.is_empty()

  points[if is_closed { at.floor_mod(points.size) } else { at.clamp(0, points.size - 1) }]
}

// The way that the curve leaves `from` for `to`. It's shorter for a shorter side, so that a short
// side next to a long one doesn't loop.
fn heading(before: Point, from: Point, to: Point) -> Point {
  share = from.distance(to) / max(before.distance(from) + from.distance(to), 1.0)
  before.toward(to, share).minus(before)
}

// One coordinate of a cubic curve, which has these slopes at its two ends.
fn spline(from: Int, to: Int, leaving: Int, arriving: Int, share: F64) -> Int {
  square = F64(3 * (to - from) - 2 * leaving - arriving)
  cube = F64(2 * (from - to) + leaving + arriving)
  from + rounded(((cube * share + square) * share + F64(leaving)) * share)
}

// Keeps the ends of a line, and as few of its other points as leave it within `tolerance` of where
// it was. This is the method of Ramer, Douglas and Peucker.
pub fn simplified(points: [Point], tolerance: F64) -> List<Point> {
  if points.size < 3 { return points.list() }

  var kept: List<Point> = [points[0]]
  var from = 0
  var ends: List<Int> = [points.size - 1]
  while ends.last() is some(to) {
    if farthest(points[from..to + 1], tolerance) is some(at) {
      ends.push(from + at)
    } else {
      kept.push(points[to])
      from = to
      ends.pop()
    }
  }

  kept
}

// The point that strays farthest from the straight line between the ends, if any strays too far.
fn farthest(points: [Point], tolerance: F64) -> Int? {
  var found: Int? = none
  var most = tolerance
  for i in 1..points.size - 1 {
    distance = points[i].distance_to_segment(points[0], points[points.size - 1])
    if distance > most { (found, most) = (i, distance) }
  }

  found
}
