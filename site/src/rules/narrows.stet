// Finds the places in a layer that are too narrow to hem.
import ./design { Allowance }
import ./edge { EdgePoint, Survey }
import ./geometry { Point, mm, rounded }
import ./necks { is_marked, is_narrow_neck, is_on_cloth_side, marks_every_neck, squared_gap }

// What lies between two edges. A strip of cloth needs room to hide a hem from each side, and a
// channel has to hold enough cloth to make them.
pub type Side = strip | channel

// A line across a narrow place, from one edge to the other.
pub data Pinch { from: EdgePoint, to: EdgePoint, side: Side, width: Size }

fn Pinch.squared_length(self) -> Int { @from.at.squared_distance(@to.at) }
pub fn Pinch.middle(self) -> Point { @from.just_inside().toward(@to.just_inside(), 0.5) }

// The way across that is square to both edges. The line between the two points can be well off
// that, but at a corner it's the only one that shows the width.
pub fn Pinch.direction(self) -> Point {
  if @from.is_corner() or @to.is_corner() { return @to.just_inside().minus(@from.just_inside()) }
  along = @from.after.minus(@from.before).minus(@to.after.minus(@to.before))
  Point { x: -along.y, y: along.x }
}

// A place is too narrow if it's under this. Widths are taken to the nearest tenth of a millimetre,
// so that one of exactly two allowances passes.
pub fn limit_for(allowance: Allowance) -> Size { 2 * allowance - 5 }

// Whether two points are on edges that face each other, less than `limit` apart. A line that goes
// through a corner and on to another edge is part strip and part channel, and measures neither.
fn is_narrow(from: EdgePoint, to: EdgePoint, limit: Size) -> Bool {
  claim if is_narrow_neck(from, to, limit) { result }
  claim if result { squared_gap(from.at, to.at) < limit * limit }

  from.at.squared_distance(to.at) < limit * limit
    and not from.is_beside(to)
    and (is_neck(from, to) or is_taper(from, to, limit))
    and (from.place.edge == to.place.edge or side_between(from, to) == side_between(to, from))
}

// No step along either edge narrows the gap.
fn is_neck(from: EdgePoint, to: EdgePoint) -> Bool {
  gap = from.at.squared_distance(to.at)
  from.before.squared_distance(to.at) >= gap
    and from.after.squared_distance(to.at) >= gap
    and to.before.squared_distance(from.at) >= gap
    and to.after.squared_distance(from.at) >= gap
}

// The edges face each other, and part at less than 38 degrees. Their directions are known to about
// a degree, so that a corner of 40 never counts.
fn is_taper(from: EdgePoint, to: EdgePoint, limit: Size) -> Bool {
  (one, other) = (from.after.minus(from.before), to.before.minus(to.after))
  100 * one.cross(other).abs() < 78 * one.dot(other)
    and faces(from.at, from.before, to.at, limit)
    and faces(from.at, from.after, to.at, limit)
    and faces(to.at, to.before, from.at, limit)
    and faces(to.at, to.after, from.at, limit)
}

// Whether the piece of edge from `here` to `neighbor` faces the point `across`. It does if it leads
// away from that point. It may also slant toward it by about 25 degrees, or pass straight across
// from it. Then the circle that touches it and passes through `across` has to be under the limit
// too, or the round end of a wide enough channel would count.
fn faces(here: Point, neighbor: Point, across: Point, limit: Size) -> Bool {
  gap = here.squared_distance(across)
  if neighbor.squared_distance(across) >= gap { return true }

  (step, line) = (neighbor.minus(here), across.minus(here))
  (along, aside) = (step.dot(line), step.cross(line))
  is_square = 4 * along * along <= aside * aside or along <= step.dot(step)
  is_square and gap * gap * step.dot(step) < limit * limit * aside * aside
}

// Where the edges slant, the width is that of the largest of those circles. At a neck it's the
// least distance between the edges, which may lie between their points.
fn width_between(from: EdgePoint, to: EdgePoint) -> Size {
  steps = [
    (from.at, from.before, to.at),
    (from.at, from.after, to.at),
    (to.at, to.before, from.at),
    (to.at, to.after, from.at),
  ]
  var circle = 0.0, least = from.at.distance(to.at)
  for (here, neighbor, across) in steps {
    circle = max(circle, circle_width(here, neighbor, across) else 0.0)
    least = min(least, across.distance_to_segment(here, neighbor))
  }

  rounded(if circle > 0.0 { circle } else { least })
}

// This is none if the edge leads away from `across`.
fn circle_width(here: Point, neighbor: Point, across: Point) -> F64? {
  gap = here.squared_distance(across)
  if neighbor.squared_distance(across) >= gap { return none }
  F64(gap) * here.distance(neighbor) / F64(neighbor.minus(here).cross(across.minus(here)).abs())
}

// A corner that turns toward the cloth has cloth only between its two sides.
fn side_between(from: EdgePoint, to: EdgePoint) -> Side {
  claim (result is :strip) == is_on_cloth_side(from, to.at)

  (arriving, leaving, line) =
    (from.at.minus(from.before), from.after.minus(from.at), to.at.minus(from.at))
  (first, second) = (arriving.cross(line) > 0, leaving.cross(line) > 0)
  is_cloth = if arriving.cross(leaving) > 0 { first and second } else { first or second }
  if is_cloth { :strip } else { :channel }
}

// The place is known to be under the limit, and rounding mustn't bring it up to that.
fn pinch_between(from: EdgePoint, to: EdgePoint, limit: Size) -> Pinch {
  Pinch { from, to, side: side_between(from, to), width: min(width_between(from, to), limit - 1) }
}

// For each of these points, the narrowest line across the cloth and across the opening, if those
// are too narrow.
pub fn pinches(points: [EdgePoint], layer: Survey, limit: Size) -> List<Pinch> {
  claim marks_every_neck(result, points, layer.points, limit)
  claim every pinch in result { squared_gap(pinch.from.at, pinch.to.at) < limit * limit }
  claim every pinch in result { pinch.width < limit }

  points.flat_map(point => pinches_at(point, layer, limit))
}

fn pinches_at(from: EdgePoint, layer: Survey, limit: Size) -> List<Pinch> {
  claim every to in layer.points {
    if is_narrow_neck(from, to, limit) { is_marked(result, from, to) }
  }

  claim every pinch in result { squared_gap(pinch.from.at, pinch.to.at) < limit * limit }
  claim every pinch in result { pinch.width < limit }

  nearby = layer.near(from.at, limit)

  var found = List<Pinch>()
  for done, to in nearby {
    invariant every i in 0..done {
      if is_narrow_neck(from, nearby[i], limit) { is_marked(found, from, nearby[i]) }
    }

    invariant every pinch in found {
      pinch.from == from
        and squared_gap(from.at, pinch.to.at) < limit * limit
        and pinch.width < limit
    }

    if not is_narrow(from, to, limit) { continue }
    side = side_between(from, to)
    if found.find_where(other => other.side == side) is some(at) {
      if from.at.squared_distance(to.at) < found[at].squared_length() {
        found[at] = pinch_between(from, to, limit)
      }
    } else {
      found.push(pinch_between(from, to, limit))
    }
  }

  found
}

// A loop that's any longer than this is long, so if it's thin too, its sides face each other.
const small_loop = 50.0 * F64(mm)

// A small triangle has no two edges that face each other, and yet can be too narrow to hem. So a
// small loop is also measured whole, as calipers would measure it.
pub fn pinch_of_whole(points: [EdgePoint], side: Side, limit: Size) -> Pinch? {
  claim if result is some(pinch) { pinch.width < limit }

  if points.sum(point => point.at.distance(point.after)) > small_loop { return none }
  spans = points.filter_map(point => span_from(point, points, side, limit))
  narrowest = try spans.min_by(span => span.width)
  if narrowest.width < limit { narrowest } else { none }
}

// A line across the whole loop, square to its edge at one point, unless that's over the limit. It
// starts from the far side, which may be a corner.
fn span_from(point: EdgePoint, points: [EdgePoint], side: Side, limit: Size) -> Pinch? {
  heading = point.heading()
  along = if side is :strip { Point { x: -heading.x, y: -heading.y } } else { heading }
  length = F64(along.dot(along)).sqrt()
  var farthest = 0, least = along.cross(points[0].at), most = least
  for i, other in points {
    aside = along.cross(other.at)
    if aside < least { (farthest, least) = (i, aside) }
    most = max(most, aside)
    if F64(most - least) >= F64(limit) * length { return none }
  }

  (from, width) = (points[farthest], F64(most - least) / length)
  across = from.at.stepped(from.at.plus(Point { x: -along.y, y: along.x }), width)
  Pinch { from, to: EdgePoint { ..point, at: across }, side, width: rounded(width) }
}
