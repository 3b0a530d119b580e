// The drawing of a new shape, either freehand or a corner at a time.
import widgets/toasts
import ../rules/drafting { Kind, new_shape, thinned }
import ../rules/geometry { Point }
import ../rules/shape { most_points }
import ./hand
import ./selection
import ./studio

// This is none while she's selecting and moving.
pub var kind: Kind? = none

// The corners that she has clicked so far.
pub var corners = List<Point>()

pub live can_finish = @kind is some(chosen) and @corners.size >= chosen.least_points

pub fn pick_up(next: Kind?) {
  hand.abandon()
  (@kind, @corners) = (next, [])
  if next is not none { selection.select(none) }
}

// A click on the first corner of an outline, or again on the last corner, finishes the shape.
pub fn click(place: Point, reach: F64) {
  chosen = @kind else return
  is_on_last = @corners.last() is some(last) and last.distance(place) <= reach
  is_on_first =
    chosen is :outline and @corners.first() is some(first) and first.distance(place) <= reach
  if is_on_last or is_on_first { return finish() }
  @corners.push(place)
  if chosen is :dot or @corners.size == most_points { finish() }
}

pub fn take_back_corner() { @corners.pop() }

pub fn finish() {
  if @can_finish { make(copy @corners, is_smooth: false) }
}

// A drag draws a whole shape, unless she's in the middle of clicking one out.
pub fn trace(trail: [Point], reach: F64) {
  chosen = @kind else return
  if chosen is :dot or not @corners.is_empty() { return click(trail.last() else return, reach) }
  make(thinned(trail, chosen), is_smooth: true)
}

fn make(points: [Point], is_smooth: Bool) {
  shape = new_shape(studio.design, @kind else return, points, is_smooth: is_smooth) else {
    toasts.show("An outline has to go round some cloth. For a straight slit, use Line.")
    return
  }

  pick_up(none)
  selection.add(shape)
}
