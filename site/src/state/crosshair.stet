// A pointer that the keys move over the face, and that does whatever the mouse can there.
import ../rules/geometry { Point, mm }
import ./hand { Contact }
import ./pen
import ./studio

// A browser never gives a pointer this id.
const pointer = -2

var moved_to: Point? = none

// The panel may have shrunk since it was moved.
pub live at: Point = studio.panel.nearest(@moved_to else studio.panel.middle())

// Its reach is about the size of a handle.
live contact = Contact { pointer, at: @at, reach: 1.5 * F64(mm) * studio.panel.bulk() }
live is_holding = hand.pointer == pointer

// Returns false if the key isn't one of the crosshair's.
pub fn press(event: KeyEvent) -> Bool {
  if event.ctrl or event.alt or event.meta { return false }
  step = if event.shift { 5 * mm } else { mm / 2 }
  match event.key {
    "ArrowLeft" => move_by(-step, 0)
    "ArrowRight" => move_by(step, 0)
    "ArrowUp" => move_by(0, -step)
    "ArrowDown" => move_by(0, step)
    " " => if not event.repeat { grip_or_release() }
    "a" | "A" => if not event.repeat and not @is_holding { hand.toggle_point(@contact) }
    else => return false
  }

  true
}

fn move_by(x: Int, y: Int) {
  @moved_to = studio.panel.nearest(@at.plus(Point { x, y }))
  hand.follow(@contact)
}

// While she's drawing it does both at once, which is a click.
fn grip_or_release() {
  if @is_holding { return hand.let_go(@contact) }
  if hand.take_hold(@contact) and pen.kind is not none { hand.let_go(@contact) }
}

pub fn put_away() {
  if @is_holding { hand.abandon() }
}
