// Finds the places in a layer that are too narrow to hem.
import ./circle { Circle, largest_circle }
import ./design { Allowance }
import ./edge { EdgePoint, Survey }
import ./geometry { Point, mm, rounded, surrounds }
import ./necks {
  has_stand_in, holds_circle, is_answered, is_marked, is_narrow_neck, is_on_cloth_side, is_screened,
  is_too_short, marks_every_neck, squared_gap,
}

// What lies between two edges. A strip of cloth needs room to hide a hem from each side, and a
// channel has to hold enough cloth to make them.
pub type Side = strip | channel

// A line across a narrow place, from one edge to the other. If it has a `center`, it's instead the
// largest circle in a small island or hole, and the two points only name its edge and shapes.
pub data Mark { from: EdgePoint, to: EdgePoint, side: Side, width: Size, center: Point? = none }

fn Mark.squared_length(self) -> Int { @from.at.squared_distance(@to.at) }
pub fn Mark.is_circle(self) -> Bool { @center is not none }

pub fn Mark.middle(self) -> Point {
  @center else @from.just_inside().toward(@to.just_inside(), 0.5)
}

// The way across that is square to both edges. The line between the two points can be well off
// that, but at a corner it's the only one that shows the width.
pub fn Mark.direction(self) -> Point {
  if @is_circle() { return @from.toward_cloth() }
  if @from.is_corner() or @to.is_corner() { return @to.just_inside().minus(@from.just_inside()) }
  along = @from.after.minus(@from.before).minus(@to.after.minus(@to.before))
  Point { x: -along.y, y: along.x }
}

// A place is too narrow if it's under this. Widths are taken to the nearest tenth of a millimetre,
// so that one of exactly two allowances passes.
pub fn limit_for(allowance: Allowance) -> Size { 2 * allowance - 5 }

// Whether two points are on edges that face each other, less than `limit` apart.
fn is_narrow(from: EdgePoint, to: EdgePoint, limit: Size) -> Bool {
  claim if is_narrow_neck(from, to, limit) { result }
  claim if result { squared_gap(from.at, to.at) < limit * limit }

  from.at.squared_distance(to.at) < limit * limit
    and not from.is_beside(to)
    and (is_neck(from, to) or (is_taper(from, to, limit) and not changes_side(from, to)))
}

// A line that goes through a corner and on to another edge is part strip and part channel.
fn changes_side(from: EdgePoint, to: EdgePoint) -> Bool {
  claim result == is_screened(from, to)

  from.place.edge != to.place.edge and side_between(from, to) != side_between(to, from)
}

// No step along either edge narrows the gap.
fn is_neck(from: EdgePoint, to: EdgePoint) -> Bool {
  gap = from.at.squared_distance(to.at)
  from.before.squared_distance(to.at) >= gap
    and from.after.squared_distance(to.at) >= gap
    and to.before.squared_distance(from.at) >= gap
    and to.after.squared_distance(from.at) >= gap
}

// The edges face each other, and part at less than 38 degrees. Their directions are known to about
// a degree, so that a corner of 40 never counts.
fn is_taper(from: EdgePoint, to: EdgePoint, limit: Size) -> Bool {
  (one, other) = (from.after.minus(from.before), to.before.minus(to.after))
  100 * one.cross(other).abs() < 78 * one.dot(other)
    and faces(from.at, from.before, to.at, limit)
    and faces(from.at, from.after, to.at, limit)
    and faces(to.at, to.before, from.at, limit)
    and faces(to.at, to.after, from.at, limit)
}

// Whether the piece of edge from `here` to `neighbor` faces the point `across`. It does if it leads
// away from that point. It may also slant toward it by about 25 degrees, or pass straight across
// from it. Then the circle that touches it and passes through `across` has to be under the limit
// too, or the round end of a wide enough channel would count.
fn faces(here: Point, neighbor: Point, across: Point, limit: Size) -> Bool {
  gap = here.squared_distance(across)
  if neighbor.squared_distance(across) >= gap { return true }

  (step, line) = (neighbor.minus(here), across.minus(here))
  (along, aside) = (step.dot(line), step.cross(line))
  is_square = 4 * along * along <= aside * aside or along <= step.dot(step)
  is_square and gap * gap * step.dot(step) < limit * limit * aside * aside
}

// Where the edges slant, the width is that of the largest of those circles. At a neck it's the
// least distance between the edges, which may lie between their points.
fn width_between(from: EdgePoint, to: EdgePoint) -> Size {
  steps = [
    (from.at, from.before, to.at),
    (from.at, from.after, to.at),
    (to.at, to.before, from.at),
    (to.at, to.after, from.at),
  ]
  var circle = 0.0, least = from.at.distance(to.at)
  for (here, neighbor, across) in steps {
    circle = max(circle, circle_width(here, neighbor, across) else 0.0)
    least = min(least, across.distance_to_segment(here, neighbor))
  }

  rounded(if circle > 0.0 { circle } else { least })
}

// This is none if the edge leads away from `across`.
fn circle_width(here: Point, neighbor: Point, across: Point) -> F64? {
  gap = here.squared_distance(across)
  if neighbor.squared_distance(across) >= gap { return none }
  F64(gap) * here.distance(neighbor) / F64(neighbor.minus(here).cross(across.minus(here)).abs())
}

// A corner that turns toward the cloth has cloth only between its two sides.
fn side_between(from: EdgePoint, to: EdgePoint) -> Side {
  claim (result is :strip) == is_on_cloth_side(from, to.at)

  (arriving, leaving, line) =
    (from.at.minus(from.before), from.after.minus(from.at), to.at.minus(from.at))
  (first, second) = (arriving.cross(line) > 0, leaving.cross(line) > 0)
  is_cloth = if arriving.cross(leaving) > 0 { first and second } else { first or second }
  if is_cloth { :strip } else { :channel }
}

// The place is known to be under the limit, and rounding mustn't bring it up to that.
fn mark_between(from: EdgePoint, to: EdgePoint, limit: Size) -> Mark {
  Mark { from, to, side: side_between(from, to), width: min(width_between(from, to), limit - 1) }
}

// For each of these points, the narrowest line across the cloth and across the opening, if those
// are too narrow. A line that changes side measures neither, so it's left out once the shorter gap
// that it crosses is seen to be marked.
pub fn marks_along(points: [EdgePoint], layer: Survey, limit: Size) -> List<Mark> {
  claim marks_every_neck(result, points, layer.points, limit)
  claim every mark in result { is_too_short(mark, limit) }

  var marks = List<Mark>(), doubts = List<Mark>()
  for done, point in points {
    invariant every i in 0..done {
      every to in layer.points {
        if is_narrow_neck(points[i], to, limit) { is_noted(marks, doubts, points[i], to, limit) }
      }
    }

    invariant every mark in marks {
      is_too_short(mark, limit) and not is_screened(mark.from, mark.to)
    }

    found = findings_at(point, layer, limit)
    marks += found.marks
    doubts += found.doubts
  }

  settled(marks, doubts, limit)
}

// A neck has been dealt with, or else is still in doubt.
spec fn is_noted(
  marks: [Mark],
  doubts: [Mark],
  from: EdgePoint,
  to: EdgePoint,
  limit: Int,
) -> Bool {
  is_answered(marks, from, to, limit) or (is_screened(from, to) and is_marked(doubts, from, to))
}

// The marks, and each doubt that has no shorter mark near it.
fn settled(marks: [Mark], doubts: [Mark], limit: Size) -> List<Mark> {
  proved require every mark in marks { not is_screened(mark.from, mark.to) }
  claim every mark in marks { result.has(mark) }
  claim every doubt in doubts {
    result.has(doubt) or has_stand_in(marks, doubt.from, doubt.to, 2 * limit)
  }

  claim every mark in result { marks.has(mark) or doubts.has(mark) }

  marks.list() + doubts.filter(doubt => not marks.any(mark => {
    mark.from.at.squared_distance(doubt.from.at) <= 4 * limit * limit
      and mark.squared_length() < doubt.squared_length()
  }))
}

// The lines from one point. `doubts` has those that change side, and have no shorter mark there.
data Findings { marks: List<Mark>, doubts: List<Mark> }

fn findings_at(from: EdgePoint, layer: Survey, limit: Size) -> Findings {
  claim every to in layer.points {
    if is_narrow_neck(from, to, limit) { is_noted(result.marks, result.doubts, from, to, limit) }
  }

  claim every mark in result.marks {
    is_too_short(mark, limit) and not is_screened(mark.from, mark.to)
  }

  claim every mark in result.doubts { is_too_short(mark, limit) }

  nearby = layer.near(from.at, limit)

  var marks = List<Mark>(), screened = List<EdgePoint>()
  for done, to in nearby {
    invariant every i in 0..done {
      if is_narrow_neck(from, nearby[i], limit) {
        if is_screened(from, nearby[i]) {
          screened.has(nearby[i])
        } else {
          is_marked(marks, from, nearby[i])
        }
      }
    }

    invariant every mark in marks {
      mark.from == from and is_too_short(mark, limit) and not is_screened(from, mark.to)
    }

    invariant every other in screened { squared_gap(from.at, other.at) < limit * limit }

    if not is_narrow(from, to, limit) { continue }
    if changes_side(from, to) {
      screened.push(to)
      continue
    }

    side = side_between(from, to)
    if marks.find_where(other => other.side == side) is some(at) {
      if from.at.squared_distance(to.at) < marks[at].squared_length() {
        marks[at] = mark_between(from, to, limit)
      }
    } else {
      marks.push(mark_between(from, to, limit))
    }
  }

  Findings { doubts: doubts_at(from, screened, marks, limit), marks }
}

fn doubts_at(from: EdgePoint, screened: [EdgePoint], marks: [Mark], limit: Size) -> List<Mark> {
  proved require every mark in marks { mark.from == from and not is_screened(from, mark.to) }
  claim every to in screened {
    is_marked(result, from, to) or has_stand_in(marks, from, to, 2 * limit)
  }

  claim every doubt in result {
    doubt.from == from and screened.has(doubt.to) and doubt.width < limit
  }

  var doubts = List<Mark>()
  for to in screened {
    gap = from.at.squared_distance(to.at)
    if marks.all(mark => mark.squared_length() >= gap) {
      doubts.push(mark_between(from, to, limit))
    }
  }

  doubts
}

// The marks that start from each edge, on each side of it.
pub fn by_edge(marks: [Mark]) -> Map<(Point, Side), List<Mark>> {
  claim every key, group in result {
    every mark in group { marks.has(mark) and (mark.from.place.edge, mark.side) == key }
  }

  var groups = Map<(Point, Side), List<Mark>>()
  for mark in marks {
    groups.get_or_insert((mark.from.place.edge, mark.side), []).push(mark)
  }

  groups
}

// A fold cuts across a curve in short steps, so a circle in it can be a little narrower than the
// one that fits what she drew. It counts as narrower than another width only by more than this.
const lost_to_tracing = 5

// Marks an island or a hole that has no room for a circle as wide as the limit, unless the `marks`
// that start from its fold already give as small a width.
pub fn mark_of_whole(
  fold: [Point],
  points: [EdgePoint],
  side: Side,
  marks: [Mark],
  limit: Size,
) -> Mark? {
  proved require not fold.is_empty() and limit > lost_to_tracing
  proved require every point in points { point.place.edge == fold[0] }
  proved require every mark in marks { mark.width < limit }
  claim if result is some(mark) {
    mark.width < limit and mark.side == side and mark.from.place.edge == fold[0]
  } else {
    not marks.is_empty()
      or any center: Point { holds_circle(fold, center, limit - lost_to_tracing) }
  }

  // If another edge lies inside this one, the gap between them is no wider than the largest circle.
  if marks.any(mark => mark.to.place.edge != fold[0] and surrounds(fold, mark.to.at)) {
    return none
  }

  span = narrowest_span(points, side, limit)
  enough = (span?.width else marks.map(mark => mark.width).min() else limit) - lost_to_tracing
  circle = largest_circle(fold, centers_along(points, side, enough), enough)
  if circle.width >= enough { return span }
  (from, to) = span.map(each => (each.from, each.to)) else touching(circle, points)
  Mark { from, to, side, width: circle.width, center: circle.center }
}

// The centers of circles that are a little wider than this, and are set against a fold every few
// millimetres.
fn centers_along(points: [EdgePoint], side: Side, width: Int) -> List<Point> {
  inward = F64(width / 2 + 2) * if side is :strip { 1.0 } else { -1.0 }
  List.filled_by(points.size / 8, i => {
    point = points[8 * i + 4]
    point.at.stepped(point.at.plus(point.toward_cloth()), inward)
  })
}

// Two points by which a circle touches a fold. They're those of the newest and the oldest shape
// that it touches, so that every copy of a piece is in one flag.
fn touching(circle: Circle, points: [EdgePoint]) -> (EdgePoint, EdgePoint) {
  reach = F64(circle.width / 2 + lost_to_tracing)
  near = points.filter(point => circle.center.distance_to_segment(point.at, point.after) <= reach)
  by_age = near.sorted_by(point => point.shape)
  (by_age[0], by_age[by_age.size - 1])
}

// A loop that's any longer than this is long, so if it's thin too, its sides face each other.
const small_loop = 50.0 * F64(mm)

// Measures a small loop as calipers would. A round or square piece is as wide as its circle, and
// this gives that width more closely.
fn narrowest_span(points: [EdgePoint], side: Side, limit: Size) -> Mark? {
  if points.sum(point => point.at.distance(point.after)) > small_loop { return none }
  spans = points.filter_map(point => span_from(point, points, side, limit))
  narrowest = try spans.min_by(span => span.width)
  if narrowest.width < limit { narrowest } else { none }
}

// A line across the whole loop, square to its edge at one point, unless that's over the limit. It
// starts from the far side, which may be a corner.
fn span_from(point: EdgePoint, points: [EdgePoint], side: Side, limit: Size) -> Mark? {
  heading = point.heading()
  along = if side is :strip { Point { x: -heading.x, y: -heading.y } } else { heading }
  length = F64(along.dot(along)).sqrt()
  var farthest = 0, least = along.cross(points[0].at), most = least
  for i, other in points {
    aside = along.cross(other.at)
    if aside < least { (farthest, least) = (i, aside) }
    most = max(most, aside)
    if F64(most - least) >= F64(limit) * length { return none }
  }

  (from, width) = (points[farthest], F64(most - least) / length)
  across = from.at.stepped(from.at.plus(Point { x: -along.y, y: along.x }), width)
  Mark { from, to: EdgePoint { ..point, at: across }, side, width: rounded(width) }
}
