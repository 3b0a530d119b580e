// What the pointer is doing on the face. A drag changes nothing in the design until it's let go.
import ../rules/geometry { Point, panel_height, panel_width, rounded }
import ../rules/reshape
import ../rules/section { Line }
import ../rules/shape { Shape }
import ./pen
import ./room
import ./selection
import ./slice
import ./studio

// These are in pixels, so that they feel the same at any zoom.
const mouse_reach = 10.0
const finger_reach = 18.0
const least_drag = 4.0

// `fixed` is the end of the section that stays where it is.
type Grip =
  | section_start(fixed: Point)
  | section_end(fixed: Point)
  | whole(Shape)
  | corner(Shape, Int)
  | drawing

data Press { grip: Grip, pointer: Int, from: Point, has_moved: Bool = false }

var press: Press? = none

// The shape that's being dragged, as it would be if it were let go now.
pub var held: Shape? = none

// Where the pointer has been since it was pressed, while she draws.
pub var trail = List<Point>()

// The shapes that were selected when the last two presses began.
var were_selected: (Int?, Int?) = (none, none)

pub fn place_of(event: PointerEvent) -> Point {
  Point {
    x: rounded(event.x * F64(panel_width) / event.width),
    y: rounded(event.y * F64(panel_height) / event.height),
  }.kept_on_panel()
}

fn from_pixels(pixels: F64, event: PointerEvent) -> F64 { pixels * F64(panel_width) / event.width }

fn reach(event: PointerEvent) -> F64 {
  from_pixels(if event.touch { finger_reach } else { mouse_reach }, event)
}

// Returns false if there's nothing here to take hold of.
pub fn take_hold(event: PointerEvent) -> Bool {
  if event.button != 0 { return false }
  if @press is some(first) and first.pointer != event.id { return true }
  from = place_of(event)
  grip = grip_at(from, reach(event)) else return false
  @were_selected = (@were_selected.1, selection.shape?.id)
  if grip is :drawing { @trail = [from] }
  if grip is :whole(shape) { selection.select(shape.id) }
  @press = Press { grip, pointer: event.id, from }
  true
}

fn grip_at(place: Point, within: F64) -> Grip? {
  if pen.kind is not none { return :drawing }
  if room.mode is :design and selection.shape is some(shape) {
    if reshape.point_near(shape.points, place, within) is some(at) { return :corner(shape, at) }
  }

  if reshape.point_near([slice.line.from, slice.line.to], place, within * 1.3) is some(end) {
    return if end == 0 { :section_start(slice.line.to) } else { :section_end(slice.line.from) }
  }

  if room.mode is not :design { return none }
  id = studio.design.shape_at(place)
    else try studio.design.shape_at(place, slack: rounded(within / 2.0))
  :whole(try studio.design.shape(id))
}

pub fn follow(event: PointerEvent) {
  var current = @press else return
  to = place_of(event)
  if current.pointer != event.id { return }
  if not current.has_moved and to.distance(current.from) < from_pixels(least_drag, event) { return }
  current.has_moved = true
  match current.grip {
    :section_start(fixed) => aim_section(Line { from: to, to: fixed })
    :section_end(fixed) => aim_section(Line { from: fixed, to })
    :drawing => @trail.push(to)
    :whole(shape) => @held = reshape.dragged(shape, current.from, to)
    :corner(shape, at) =>
      @held = shape.with_point(at, shape.points[at].plus(to.minus(current.from)))
  }

  @press = current
}

fn aim_section(line: Line) {
  if line.is_usable() { slice.choose(line) }
}

pub fn let_go(event: PointerEvent) {
  ended = copy (@press else return)
  if ended.pointer != event.id { return }
  (dropped, drawn) = (@held.take(), @trail.take())
  @press = none
  if ended.grip is :drawing {
    if ended.has_moved {
      pen.trace(drawn, reach(event))
    } else {
      pen.click(ended.from, reach(event))
    }
  } else if dropped is some(shape) {
    studio.change(design => design.update(shape))
  }
}

pub fn abandon() { (@press, @held, @trail) = (none, none, []) }

// The shape has to have been selected already. Otherwise the double click that finishes a new shape
// would remove its last point.
pub fn toggle_point(event: PointerEvent) {
  if room.mode is not :design or @were_selected.0 != selection.shape?.id { return }
  selection.change(shape => reshape.with_point_toggled(shape, place_of(event), reach(event)))
}
