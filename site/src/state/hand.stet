// What the pointer is doing on the face. A drag changes nothing in the design until it's let go.
import ../rules/geometry { Point, rounded }
import ../rules/reshape
import ../rules/section { Line }
import ../rules/shape { Shape }
import ./pen
import ./room
import ./selection
import ./slice
import ./studio

// These are in pixels, so that they feel the same at any zoom.
const mouse_reach = 10.0
const finger_reach = 18.0
const least_drag = 4.0

// Where a mouse, a finger or the crosshair is. It can take hold of what's within `reach`.
pub data Contact { pointer: Int, at: Point, reach: F64, least_drag: F64 = 0.0 }

// `fixed` is the end of the section that stays where it is.
type Grip =
  | section_start(fixed: Point)
  | section_end(fixed: Point)
  | whole(Shape)
  | corner(Shape, Int)
  | drawing

data Press { grip: Grip, pointer: Int, from: Point, has_moved: Bool = false }

var press: Press? = none

// The shape that's being dragged, as it would be if it were let go now.
pub var held: Shape? = none

// Where the pointer has been since it was pressed, while she draws.
pub var trail = List<Point>()

// The shapes that were selected when the last two presses began.
var were_selected: (Int?, Int?) = (none, none)

// The pointer that's pressing, if any is.
pub live pointer: Int? = @press?.pointer

pub fn contact_of(event: PointerEvent) -> Contact {
  panel = studio.panel
  pixel = F64(panel.width) / event.width
  at = Point { x: rounded(event.x * pixel), y: rounded(event.y * F64(panel.height) / event.height) }
  Contact {
    pointer: event.id,
    at: panel.nearest(at),
    reach: pixel * if event.touch { finger_reach } else { mouse_reach },
    least_drag: pixel * least_drag,
  }
}

// Returns false if there's nothing here to take hold of.
pub fn take_hold(contact: Contact) -> Bool {
  if @press is some(first) and first.pointer != contact.pointer { return true }
  from = contact.at
  grip = grip_at(from, contact.reach) else return false
  @were_selected = (@were_selected.1, selection.shape?.id)
  if grip is :drawing { @trail = [from] }
  if grip is :whole(shape) { selection.select(shape.id) }
  @press = Press { grip, pointer: contact.pointer, from }
  true
}

fn grip_at(place: Point, within: F64) -> Grip? {
  if pen.kind is not none { return :drawing }
  if room.mode is :design and selection.shape is some(shape) {
    if reshape.point_near(shape.points, place, within) is some(at) { return :corner(shape, at) }
  }

  if reshape.point_near([slice.line.from, slice.line.to], place, within * 1.3) is some(end) {
    return if end == 0 { :section_start(slice.line.to) } else { :section_end(slice.line.from) }
  }

  if room.mode is not :design { return none }
  id = studio.design.shape_at(place)
    else try studio.design.shape_at(place, slack: rounded(within / 2.0))
  :whole(try studio.design.shape(id))
}

pub fn follow(contact: Contact) {
  var current = @press else return
  to = contact.at
  if current.pointer != contact.pointer { return }
  if not current.has_moved and to.distance(current.from) < contact.least_drag { return }
  current.has_moved = true
  match current.grip {
    :section_start(fixed) => aim_section(Line { from: to, to: fixed })
    :section_end(fixed) => aim_section(Line { from: fixed, to })
    :drawing => @trail.push(to)
    :whole(shape) => @held = reshape.dragged(shape, current.from, to, studio.panel)
    :corner(shape, at) =>
      @held = shape.with_point(at, shape.points[at].plus(to.minus(current.from)), studio.panel)
  }

  @press = current
}

fn aim_section(line: Line) {
  if line.is_usable(studio.panel) { slice.choose(line) }
}

pub fn let_go(contact: Contact) {
  ended = copy (@press else return)
  if ended.pointer != contact.pointer { return }
  (dropped, drawn) = (@held.take(), @trail.take())
  @press = none
  if ended.grip is :drawing {
    if ended.has_moved {
      pen.trace(drawn, contact.reach)
    } else {
      pen.click(ended.from, contact.reach)
    }
  } else if dropped is some(shape) {
    studio.change(design => design.update(shape))
  }
}

pub fn abandon() { (@press, @held, @trail) = (none, none, []) }

// The shape has to have been selected already. Otherwise the double click that finishes a new shape
// would remove its last point.
pub fn double_click(contact: Contact) {
  if @were_selected.0 == selection.shape?.id { toggle_point(contact) }
}

pub fn toggle_point(contact: Contact) {
  if room.mode is not :design { return }
  selection.change(
    shape => reshape.with_point_toggled(shape, contact.at, contact.reach, studio.panel)
  )
}
