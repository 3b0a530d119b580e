// Rounds the corners off a line, and takes the spare points out of one.
import ./geometry { Loop, Point, mm, rounded }

// A smooth curve that passes through every one of the points.
pub fn smoothed(points: [Point], is_closed: Bool) -> List<Point> {
  if points.size < 3 { return points.list() }

  var curve = List<Point>()
  for i in 0..(if is_closed { points.size } else { points.size - 1 }) {
    curve += smooth_side(points, i, is_closed)
  }

  if not is_closed { curve.push(points[points.size - 1]) }
  curve
}

// The part of that curve from one of the points to just short of the next.
pub fn smooth_side(points: [Point], at: Size, is_closed: Bool) -> List<Point> {
  (from, to) = (points[at], neighbor(points, at + 1, is_closed))
  leaving = heading(neighbor(points, at - 1, is_closed), from, to)
  arriving = heading(neighbor(points, at + 2, is_closed), to, from)
  pieces = (rounded(from.distance(to)) / (2 * mm)).clamp(4, 24)
  List.filled_by(pieces, piece => {
    share = F64(piece) / F64(pieces)
    Point {
      x: spline(from.x, to.x, leaving.x, -arriving.x, share),
      y: spline(from.y, to.y, leaving.y, -arriving.y, share),
    }
  })
}

fn neighbor(points: [Point], at: Int, is_closed: Bool) -> Point {
  require not points.is_empty()

  points[if is_closed { at.floor_mod(points.size) } else { at.clamp(0, points.size - 1) }]
}

// The way that the curve leaves `from` for `to`. It's shorter for a shorter side, so that a short
// side next to a long one doesn't loop.
fn heading(before: Point, from: Point, to: Point) -> Point {
  share = from.distance(to) / max(before.distance(from) + from.distance(to), 1.0)
  before.toward(to, share).minus(before)
}

// One coordinate of a cubic curve, which has these slopes at its two ends.
fn spline(from: Int, to: Int, leaving: Int, arriving: Int, share: F64) -> Int {
  square = F64(3 * (to - from) - 2 * leaving - arriving)
  cube = F64(2 * (from - to) + leaving + arriving)
  from + rounded(((cube * share + square) * share + F64(leaving)) * share)
}

// Keeps the ends of a line, and as few of its other points as leave it within `tolerance` of where
// it was. This is the method of Ramer, Douglas and Peucker.
pub fn simplified(points: [Point], tolerance: F64) -> List<Point> {
  turns(points, tolerance).map(at => points[at])
}

// The positions of those points.
fn turns(points: [Point], tolerance: F64) -> List<Int> {
  if points.size < 3 { return List.filled_by(points.size, at => at) }

  var kept: List<Int> = [0]
  var from = 0
  var ends: List<Int> = [points.size - 1]
  while ends.last() is some(to) {
    if farthest(points[from..to + 1], tolerance) is some(at) {
      ends.push(from + at)
    } else {
      kept.push(to)
      from = to
      ends.pop()
    }
  }

  kept
}

// The point that strays farthest from the straight line between the ends, if any strays too far.
fn farthest(points: [Point], tolerance: F64) -> Int? {
  var found: Int? = none
  var most = tolerance
  for i in 1..points.size - 1 {
    distance = points[i].distance_to_segment(points[0], points[points.size - 1])
    if distance > most { (found, most) = (i, distance) }
  }

  found
}

// The same loop to within about `tolerance`. It has a point at each turn, starting with the
// highest, and the others are spread evenly between those, about `step` apart.
pub fn evened(points: Loop, tolerance: F64, step: F64) -> Loop {
  kept = loop_turns(points, tolerance, step)
  first = List.filled_by(kept.size, i => i).min_by(i => (points[kept[i]].y, points[kept[i]].x))
    else return []
  twice = points + points
  var found: Loop = []
  for i in first..first + kept.size {
    (from, to) = (kept[i % kept.size], kept[(i + 1) % kept.size])
    spread(edit found, twice[from..(if to > from { to } else { to + points.size }) + 1], step)
  }

  found
}

// The search can settle on a point just short of a corner before it finds the corner itself, and
// this leaves such points out.
fn loop_turns(points: Loop, tolerance: F64, step: F64) -> List<Int> {
  var kept = turns(points + [points[0]], tolerance)
  kept.pop()
  for i in reverse 0..kept.size {
    [before, point, after] =
      [-1, 0, 1].map(by => points[kept[(i + by).floor_mod(kept.size)]]) else never
    is_crowded = min(point.distance(before), point.distance(after)) < step
    if is_crowded and point.distance_to_segment(before, after) <= tolerance { kept.remove(i) }
  }

  kept
}

// Adds evenly spaced points of a line that's nearly straight, from its start to just short of its
// end.
fn spread(edit found: Loop, line: [Point], step: F64) {
  (start, end) = (line[0], line[line.size - 1])
  whole = end.minus(start)
  pieces = rounded(start.distance(end) / step)
  found.push(start)
  var at = 0
  for piece in 1..pieces {
    goal = whole.dot(start) + whole.dot(whole) * piece / pieces
    while whole.dot(line[at + 1]) < goal { at += 1 }
    (behind, ahead) = (whole.dot(line[at]), whole.dot(line[at + 1]))
    found.push(line[at].toward(line[at + 1], F64(goal - behind) / F64(ahead - behind)))
  }
}
