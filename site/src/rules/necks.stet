// What it means for every narrow place to be marked. This file is only for the claims, and shares
// no code with the search that they check, except for `surrounds` and the reading of a mark.
import ./edge { EdgePoint }
import ./geometry { Point, surrounds }
import ./marks { LineMark, Mark }

pub spec fn squared_gap(a: Point, b: Point) -> Int {
  (a.x - b.x) * (a.x - b.x) + (a.y - b.y) * (a.y - b.y)
}

// The point is number `index` of a fold, and knows its true neighbors and its place.
pub spec fn is_point_of(point: EdgePoint, fold: [Point], index: Int) -> Bool {
  point.at == fold[index]
    and point.before == fold[if index == 0 { fold.size - 1 } else { index - 1 }]
    and point.after == fold[if index == fold.size - 1 { 0 } else { index + 1 }]
    and point.place.edge == fold[0]
    and point.place.index == index
    and point.place.count == fold.size
}

// A neck is where two edges come closest, so no step along either of them narrows the gap. A strip
// with parallel sides has necks all along it.
pub spec fn is_narrow_neck(from: EdgePoint, to: EdgePoint, limit: Int) -> Bool {
  gap = squared_gap(from.at, to.at)
  gap < limit * limit
    and not is_same_corner(from, to)
    and squared_gap(from.before, to.at) >= gap
    and squared_gap(from.after, to.at) >= gap
    and squared_gap(to.before, from.at) >= gap
    and squared_gap(to.after, from.at) >= gap
}

// The points are on one edge, and at most six steps apart one way round it or the other.
spec fn is_same_corner(from: EdgePoint, to: EdgePoint) -> Bool {
  steps = max(from.place.index - to.place.index, to.place.index - from.place.index)
  from.place.edge == to.place.edge and (steps <= 6 or from.place.count - steps <= 6)
}

// A line between two edges that leaves one into cloth and the other into an opening has crossed an
// edge on the way.
pub spec fn is_screened(from: EdgePoint, to: EdgePoint) -> Bool {
  from.place.edge != to.place.edge
    and is_on_cloth_side(from, to.at) != is_on_cloth_side(to, from.at)
}

// The cloth is on an edge's right. So it's the inside of a corner that turns right, and the outside
// of one that turns left.
pub spec fn is_on_cloth_side(from: EdgePoint, point: Point) -> Bool {
  if is_right_of(from.before, from.at, from.after) {
    is_right_of(from.before, from.at, point) and is_right_of(from.at, from.after, point)
  } else {
    is_right_of(from.before, from.at, point) or is_right_of(from.at, from.after, point)
  }
}

spec fn is_right_of(start: Point, end: Point, point: Point) -> Bool {
  (end.x - start.x) * (point.y - start.y) > (end.y - start.y) * (point.x - start.x)
}

// One of the marks starts at `from`, on the same side as `to`, and is no longer than the gap.
pub spec fn is_marked(marks: [LineMark], from: EdgePoint, to: EdgePoint) -> Bool {
  any mark in marks {
    mark.from == from
      and (mark.side is :strip) == is_on_cloth_side(from, to.at)
      and squared_gap(from.at, mark.to.at) <= squared_gap(from.at, to.at)
  }
}

// One of the marks is shorter than the gap, isn't screened, and starts within `reach` of `from`.
pub spec fn has_stand_in(marks: [LineMark], from: EdgePoint, to: EdgePoint, reach: Int) -> Bool {
  any mark in marks {
    squared_gap(mark.from.at, mark.to.at) < squared_gap(from.at, to.at)
      and not is_screened(mark.from, mark.to)
      and squared_gap(mark.from.at, from.at) <= reach * reach
  }
}

// A neck that's screened may have a shorter gap marked in its place.
pub spec fn is_answered(marks: [LineMark], from: EdgePoint, to: EdgePoint, limit: Int) -> Bool {
  is_marked(marks, from, to) or (is_screened(from, to) and has_stand_in(marks, from, to, 2 * limit))
}

pub spec fn marks_every_neck(
  marks: [LineMark],
  points: [EdgePoint],
  others: [EdgePoint],
  limit: Int,
) -> Bool {
  every from in points {
    every to in others {
      if is_narrow_neck(from, to, limit) { is_answered(marks, from, to, limit) }
    }
  }
}

// Only a line can mark a neck.
pub spec fn lines_among(marks: [Mark]) -> [LineMark] {
  marks.filter_map(mark => if mark is :line(line) { some(line) } else { none })
}

// The circle is inside the fold, and has none of the fold's points inside it.
pub spec fn holds_circle(fold: [Point], center: Point, width: Int) -> Bool {
  surrounds(fold, center)
    and every point in fold { 4 * squared_gap(point, center) >= width * width }
}

// An island's fold holds a circle this wide or is marked as a strip, and a hole's as a channel.
pub spec fn has_room_or_mark(fold: [Point], is_island: Bool, marks: [Mark], width: Int) -> Bool {
  fold.is_empty()
    or (any center: Point { holds_circle(fold, center, width) })
    or any mark in marks {
      mark.anchor().place.edge == fold[0] and (mark.side() is :strip) == is_island
    }
}

// The mark's ends are less than `limit` apart, and it gives a width that's less too.
pub spec fn is_too_short(mark: LineMark, limit: Int) -> Bool {
  squared_gap(mark.from.at, mark.to.at) < limit * limit and mark.width < limit
}

// Each mark's width, to the nearest tenth of a millimetre, is less than two allowances.
pub spec fn fall_short(marks: [Mark], allowance: Int) -> Bool {
  every mark in marks { (mark.width() + 5) / 10 * 10 < 2 * allowance }
}
