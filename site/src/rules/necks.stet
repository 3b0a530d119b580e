// What it means for every narrow place to be marked. This file is only for the claims, and shares
// no code with the search that they check.
import ./edge { EdgePoint }
import ./geometry { Point }
import ./narrows { Pinch }

pub spec fn squared_gap(a: Point, b: Point) -> Int {
  (a.x - b.x) * (a.x - b.x) + (a.y - b.y) * (a.y - b.y)
}

// A neck is where two edges come closest, so no step along either of them narrows the gap. A strip
// with parallel sides has necks all along it.
pub spec fn is_narrow_neck(from: EdgePoint, to: EdgePoint, limit: Int) -> Bool {
  gap = squared_gap(from.at, to.at)
  gap < limit * limit
    and not is_same_corner(from, to)
    and squared_gap(from.before, to.at) >= gap
    and squared_gap(from.after, to.at) >= gap
    and squared_gap(to.before, from.at) >= gap
    and squared_gap(to.after, from.at) >= gap
}

// The points are on one edge, and at most six steps apart one way round it or the other.
spec fn is_same_corner(from: EdgePoint, to: EdgePoint) -> Bool {
  steps = max(from.place.index - to.place.index, to.place.index - from.place.index)
  from.place.edge == to.place.edge and (steps <= 6 or from.place.count - steps <= 6)
}

pub spec fn is_on_cloth_side(from: EdgePoint, point: Point) -> Bool {
  (from.after.x - from.before.x) * (point.y - from.at.y)
    > (from.after.y - from.before.y) * (point.x - from.at.x)
}

// One of the pinches starts at `from`, on the same side as `to`, and is no longer than the gap.
pub spec fn is_marked(pinches: [Pinch], from: EdgePoint, to: EdgePoint) -> Bool {
  any pinch in pinches {
    pinch.from == from
      and (pinch.side is :strip) == is_on_cloth_side(from, to.at)
      and squared_gap(from.at, pinch.to.at) <= squared_gap(from.at, to.at)
  }
}

pub spec fn marks_every_neck(
  pinches: [Pinch],
  points: [EdgePoint],
  others: [EdgePoint],
  limit: Int,
) -> Bool {
  every from in points {
    every to in others {
      if is_narrow_neck(from, to, limit) { is_marked(pinches, from, to) }
    }
  }
}

// Each pinch's width, to the nearest tenth of a millimetre, is less than two allowances.
pub spec fn fall_short(pinches: [Pinch], allowance: Int) -> Bool {
  every pinch in pinches { (pinch.width + 5) / 10 * 10 < 2 * allowance }
}
