// The drawing of a new shape, either freehand or a corner at a time.
import router
import widgets/toasts
import ../rules/drafting { Kind, new_shape, thinned }
import ../rules/geometry { Point }
import ../rules/shape { most_points }
import ./hand
import ./selection
import ./studio

// This is none while she's selecting and moving.
pub var kind: Kind? = none

// The corners that she has clicked so far.
pub var corners = List<Point>()

pub live can_finish = @kind is some(chosen) and @corners.size >= chosen.least_points

task ask_before_losing_corners {
  run while not @corners.is_empty()

  await router.ask_before_leaving("Leave without finishing this shape?")
}

// The shape in hand is finished first, if it has enough corners.
pub fn pick_up(next: Kind?) {
  hand.abandon()
  if next == @kind { return }
  finish()
  cancel()
  if next is none or not selection.check_for_room() { return }
  @kind = next
  selection.select(none)
}

pub fn cancel() {
  hand.abandon()
  (@kind, @corners) = (none, [])
}

// A click on the first corner of an outline, or again on the last corner, finishes the shape.
pub fn click(place: Point, reach: F64) {
  chosen = @kind else return
  is_on_last = @corners.last() is some(last) and last.distance(place) <= reach
  is_on_first =
    chosen is :outline and @corners.first() is some(first) and first.distance(place) <= reach
  if is_on_last or is_on_first { return finish() }
  @corners.push(place)
  if chosen is :dot or @corners.size == most_points { finish() }
}

pub fn take_back_corner() { @corners.pop() }

pub fn finish() {
  if @can_finish { make(copy @corners, is_smooth: false) }
}

// A drag draws a whole shape, unless she's in the middle of clicking one out.
pub fn trace(trail: [Point], reach: F64) {
  chosen = @kind else return
  if chosen is :dot or not @corners.is_empty() { return click(trail.last() else return, reach) }
  make(thinned(trail, chosen), is_smooth: true)
}

fn make(points: [Point], is_smooth: Bool) {
  shape = new_shape(studio.design, @kind else return, points, is_smooth: is_smooth) else {
    toasts.show("An outline has to go round some cloth. For a straight slit, use Line.")
    return
  }

  cancel()
  selection.add(shape)
}
