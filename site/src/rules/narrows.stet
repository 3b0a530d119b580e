// Finds the necks and tapers in a layer that are too narrow to hem.
import ./design { Allowance }
import ./edge { EdgePoint, Survey }
import ./geometry { Point, rounded }
import ./marks { LineMark, Side }
import ./necks {
  has_stand_in, is_answered, is_marked, is_narrow_neck, is_on_cloth_side, is_screened, is_too_short,
  marks_every_neck, squared_gap,
}

// A place is too narrow if it's under this. Widths are taken to the nearest tenth of a millimetre,
// so that one of exactly two allowances passes.
pub fn limit_for(allowance: Allowance) -> Size { 2 * allowance - 5 }

// Whether two points are on edges that face each other, less than `limit` apart.
fn is_narrow(from: EdgePoint, to: EdgePoint, limit: Size) -> Bool {
  claim if is_narrow_neck(from, to, limit) { result }
  claim if result { squared_gap(from.at, to.at) < limit * limit }

  from.at.squared_distance(to.at) < limit * limit
    and not from.is_beside(to)
    and (is_neck(from, to) or (is_taper(from, to, limit) and not changes_side(from, to)))
}

// A line that goes through a corner and on to another edge is part strip and part channel.
fn changes_side(from: EdgePoint, to: EdgePoint) -> Bool {
  claim result == is_screened(from, to)

  from.place.edge != to.place.edge and side_between(from, to) != side_between(to, from)
}

// No step along either edge narrows the gap.
fn is_neck(from: EdgePoint, to: EdgePoint) -> Bool {
  gap = from.at.squared_distance(to.at)
  from.before.squared_distance(to.at) >= gap
    and from.after.squared_distance(to.at) >= gap
    and to.before.squared_distance(from.at) >= gap
    and to.after.squared_distance(from.at) >= gap
}

// The edges face each other, and part at less than 38 degrees. Their directions are known to about
// a degree, so that a corner of 40 never counts.
fn is_taper(from: EdgePoint, to: EdgePoint, limit: Size) -> Bool {
  (one, other) = (from.after.minus(from.before), to.before.minus(to.after))
  100 * one.cross(other).abs() < 78 * one.dot(other)
    and faces(from.at, from.before, to.at, limit)
    and faces(from.at, from.after, to.at, limit)
    and faces(to.at, to.before, from.at, limit)
    and faces(to.at, to.after, from.at, limit)
}

// Whether the piece of edge from `here` to `neighbor` faces the point `across`. It does if it leads
// away from that point. It may also slant toward it by about 25 degrees, or pass straight across
// from it. Then the circle that touches it and passes through `across` has to be under the limit
// too, or the round end of a wide enough channel would count.
fn faces(here: Point, neighbor: Point, across: Point, limit: Size) -> Bool {
  gap = here.squared_distance(across)
  if neighbor.squared_distance(across) >= gap { return true }

  (step, line) = (neighbor.minus(here), across.minus(here))
  (along, aside) = (step.dot(line), step.cross(line))
  is_square = 4 * along * along <= aside * aside or along <= step.dot(step)
  is_square and gap * gap * step.dot(step) < limit * limit * aside * aside
}

// Where the edges slant, the width is that of the largest of those circles. At a neck it's the
// least distance between the edges, which may lie between their points.
fn width_between(from: EdgePoint, to: EdgePoint) -> Size {
  steps = [
    (from.at, from.before, to.at),
    (from.at, from.after, to.at),
    (to.at, to.before, from.at),
    (to.at, to.after, from.at),
  ]
  var circle = 0.0, least = from.at.distance(to.at)
  for (here, neighbor, across) in steps {
    circle = max(circle, circle_width(here, neighbor, across) else 0.0)
    least = min(least, across.distance_to_segment(here, neighbor))
  }

  rounded(if circle > 0.0 { circle } else { least })
}

// This is none if the edge leads away from `across`.
fn circle_width(here: Point, neighbor: Point, across: Point) -> F64? {
  gap = here.squared_distance(across)
  if neighbor.squared_distance(across) >= gap { return none }
  F64(gap) * here.distance(neighbor) / F64(neighbor.minus(here).cross(across.minus(here)).abs())
}

// A corner that turns toward the cloth has cloth only between its two sides.
fn side_between(from: EdgePoint, to: EdgePoint) -> Side {
  claim (result is :strip) == is_on_cloth_side(from, to.at)

  (arriving, leaving, line) =
    (from.at.minus(from.before), from.after.minus(from.at), to.at.minus(from.at))
  (first, second) = (arriving.cross(line) > 0, leaving.cross(line) > 0)
  is_cloth = if arriving.cross(leaving) > 0 { first and second } else { first or second }
  if is_cloth { :strip } else { :channel }
}

// The place is known to be under the limit, and rounding mustn't bring it up to that.
fn mark_between(from: EdgePoint, to: EdgePoint, limit: Size) -> LineMark {
  LineMark {
    from,
    to,
    side: side_between(from, to),
    width: min(width_between(from, to), limit - 1),
  }
}

// For each of these points, the narrowest line across the cloth and across the opening, if those
// are too narrow. A line that changes side measures neither, so it's left out once the shorter gap
// that it crosses is seen to be marked.
pub fn marks_along(points: [EdgePoint], layer: Survey, limit: Size) -> List<LineMark> {
  claim marks_every_neck(result, points, layer.points, limit)
  claim every mark in result { is_too_short(mark, limit) }

  var marks = List<LineMark>(), doubts = List<LineMark>()
  for done, point in points {
    invariant every i in 0..done {
      every to in layer.points {
        if is_narrow_neck(points[i], to, limit) { is_noted(marks, doubts, points[i], to, limit) }
      }
    }

    invariant every mark in marks {
      is_too_short(mark, limit) and not is_screened(mark.from, mark.to)
    }

    found = findings_at(point, layer, limit)
    marks += found.marks
    doubts += found.doubts
  }

  settled(marks, doubts, limit)
}

// A neck has been dealt with, or else is still in doubt.
spec fn is_noted(
  marks: [LineMark],
  doubts: [LineMark],
  from: EdgePoint,
  to: EdgePoint,
  limit: Int,
) -> Bool {
  is_answered(marks, from, to, limit) or (is_screened(from, to) and is_marked(doubts, from, to))
}

// The marks, and each doubt that has no shorter mark near it.
fn settled(marks: [LineMark], doubts: [LineMark], limit: Size) -> List<LineMark> {
  proved require every mark in marks { not is_screened(mark.from, mark.to) }
  claim every mark in marks { result.has(mark) }
  claim every doubt in doubts {
    result.has(doubt) or has_stand_in(marks, doubt.from, doubt.to, 2 * limit)
  }

  claim every mark in result { marks.has(mark) or doubts.has(mark) }

  marks.list() + doubts.filter(doubt => not marks.any(mark => {
    mark.from.at.squared_distance(doubt.from.at) <= 4 * limit * limit
      and mark.squared_length() < doubt.squared_length()
  }))
}

// The lines from one point. `doubts` has those that change side, and have no shorter mark there.
data Findings { marks: List<LineMark>, doubts: List<LineMark> }

fn findings_at(from: EdgePoint, layer: Survey, limit: Size) -> Findings {
  claim every to in layer.points {
    if is_narrow_neck(from, to, limit) { is_noted(result.marks, result.doubts, from, to, limit) }
  }

  claim every mark in result.marks {
    is_too_short(mark, limit) and not is_screened(mark.from, mark.to)
  }

  claim every mark in result.doubts { is_too_short(mark, limit) }

  nearby = layer.near(from.at, limit)

  var marks = List<LineMark>(), screened = List<EdgePoint>()
  for done, to in nearby {
    invariant every i in 0..done {
      if is_narrow_neck(from, nearby[i], limit) {
        if is_screened(from, nearby[i]) {
          screened.has(nearby[i])
        } else {
          is_marked(marks, from, nearby[i])
        }
      }
    }

    invariant every mark in marks {
      mark.from == from and is_too_short(mark, limit) and not is_screened(from, mark.to)
    }

    invariant every other in screened { squared_gap(from.at, other.at) < limit * limit }

    if not is_narrow(from, to, limit) { continue }
    if changes_side(from, to) {
      screened.push(to)
      continue
    }

    side = side_between(from, to)
    if marks.find_where(other => other.side == side) is some(at) {
      if from.at.squared_distance(to.at) < marks[at].squared_length() {
        marks[at] = mark_between(from, to, limit)
      }
    } else {
      marks.push(mark_between(from, to, limit))
    }
  }

  Findings { doubts: doubts_at(from, screened, marks, limit), marks }
}

fn doubts_at(
  from: EdgePoint,
  screened: [EdgePoint],
  marks: [LineMark],
  limit: Size,
) -> List<LineMark> {
  proved require every mark in marks { mark.from == from and not is_screened(from, mark.to) }
  claim every to in screened {
    is_marked(result, from, to) or has_stand_in(marks, from, to, 2 * limit)
  }

  claim every doubt in result {
    doubt.from == from and screened.has(doubt.to) and doubt.width < limit
  }

  var doubts = List<LineMark>()
  for to in screened {
    gap = from.at.squared_distance(to.at)
    if marks.all(mark => mark.squared_length() >= gap) {
      doubts.push(mark_between(from, to, limit))
    }
  }

  doubts
}
