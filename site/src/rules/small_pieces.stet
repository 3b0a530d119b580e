// Finds the islands and holes that are too small to hem, though they may have no neck or taper.
import ./circle { Circle, largest_circle }
import ./edge { EdgePoint, TracedLoop }
import ./geometry { Point, mm, rounded, surrounds }
import ./marks { CircleMark, LineMark, Mark, Side }
import ./necks { has_room_or_mark, holds_circle }

// The lines across necks and tapers, and then a mark for each of these loops that still needs one.
pub fn with_small_pieces(lines: [LineMark], loops: [TracedLoop], limit: Size) -> List<Mark> {
  proved require limit > 5 and every line in lines { line.width < limit }
  claim every line in lines { result.has(:line(line)) }
  claim every mark in result { mark.width() < limit }
  claim every traced in loops {
    has_room_or_mark(traced.fold, traced.is_island, result, limit - 5)
  }

  groups = by_edge(lines)
  var marks = lines.map(line => Mark.line(line))
  for done, traced in loops {
    invariant every i in 0..done {
      has_room_or_mark(loops[i].fold, loops[i].is_island, marks, limit - 5)
    }

    edge = traced.fold.first() else continue
    side: Side = if traced.is_island { :strip } else { :channel }
    own = groups.get((edge, side)) else []
    if mark_of_whole(traced.fold, traced.points, side, own, limit) is some(mark) {
      marks.push(mark)
    }
  }

  marks
}

// The lines that start from each edge, on each side of it.
fn by_edge(lines: [LineMark]) -> Map<(Point, Side), List<LineMark>> {
  claim every key, group in result {
    every line in group { lines.has(line) and (line.from.place.edge, line.side) == key }
  }

  var groups = Map<(Point, Side), List<LineMark>>()
  for line in lines {
    groups.get_or_insert((line.from.place.edge, line.side), []).push(line)
  }

  groups
}

// A fold cuts across a curve in short steps, so a circle in it can be a little narrower than the
// one that fits what she drew. It counts as narrower than another width only by more than this.
const lost_to_tracing = 5

// Marks an island or a hole that has no room for a circle as wide as the limit, unless the `lines`
// that start from its fold already give as small a width.
fn mark_of_whole(
  fold: [Point],
  points: [EdgePoint],
  side: Side,
  lines: [LineMark],
  limit: Size,
) -> Mark? {
  proved require not fold.is_empty() and limit > lost_to_tracing
  proved require every point in points { point.place.edge == fold[0] }
  proved require every line in lines { line.width < limit }
  claim if result is some(mark) {
    mark.width() < limit and mark.side() == side and mark.anchor().place.edge == fold[0]
  } else {
    not lines.is_empty()
      or any center: Point { holds_circle(fold, center, limit - lost_to_tracing) }
  }

  // If another edge lies inside this one, the gap between them is no wider than the largest circle.
  if lines.any(line => line.to.place.edge != fold[0] and surrounds(fold, line.to.at)) {
    return none
  }

  span = narrowest_span(points, side, limit)
  enough = (span?.width else lines.map(line => line.width).min() else limit) - lost_to_tracing
  circle = largest_circle(fold, centers_along(points, side, enough), enough)
  if circle.width >= enough { return span.map(line => Mark.line(line)) }
  (from, to) = span.map(each => (each.from, each.to)) else touching(circle, points)
  :circle(CircleMark {
    center: circle.center,
    anchor: from,
    shapes: (from.shape, to.shape),
    side,
    width: circle.width,
  })
}

// The centers of circles that are a little wider than this, and are set against a fold every few
// millimetres.
fn centers_along(points: [EdgePoint], side: Side, width: Int) -> List<Point> {
  inward = F64(width / 2 + 2) * if side is :strip { 1.0 } else { -1.0 }
  List.filled_by(points.size / 8, i => {
    point = points[8 * i + 4]
    point.at.stepped(point.at.plus(point.toward_cloth()), inward)
  })
}

// Two points by which a circle touches a fold. They're those of the newest and the oldest shape
// that it touches, so that every copy of a piece is in one flag.
fn touching(circle: Circle, points: [EdgePoint]) -> (EdgePoint, EdgePoint) {
  reach = F64(circle.width / 2 + lost_to_tracing)
  near = points.filter(point => circle.center.distance_to_segment(point.at, point.after) <= reach)
  by_age = near.sorted_by(point => point.shape)
  (by_age[0], by_age[by_age.size - 1])
}

// A loop that's any longer than this is long, so if it's thin too, its sides face each other.
const small_loop = 50.0 * F64(mm)

// Measures a small loop as calipers would. A round or square piece is as wide as its circle, and
// this gives that width more closely.
fn narrowest_span(points: [EdgePoint], side: Side, limit: Size) -> LineMark? {
  if points.sum(point => point.at.distance(point.after)) > small_loop { return none }
  spans = points.filter_map(point => span_from(point, points, side, limit))
  narrowest = try spans.min_by(span => span.width)
  if narrowest.width < limit { narrowest } else { none }
}

// A line across the whole loop, square to its edge at one point, unless that's over the limit. It
// starts from the far side, which may be a corner.
fn span_from(point: EdgePoint, points: [EdgePoint], side: Side, limit: Size) -> LineMark? {
  heading = point.heading()
  along = if side is :strip { Point { x: -heading.x, y: -heading.y } } else { heading }
  length = F64(along.dot(along)).sqrt()
  var farthest = 0, least = along.cross(points[0].at), most = least
  for i, other in points {
    aside = along.cross(other.at)
    if aside < least { (farthest, least) = (i, aside) }
    most = max(most, aside)
    if F64(most - least) >= F64(limit) * length { return none }
  }

  (from, width) = (points[farthest], F64(most - least) / length)
  across = from.at.stepped(from.at.plus(along.turned()), width)
  LineMark { from, to: EdgePoint { ..point, at: across }, side, width: rounded(width) }
}
