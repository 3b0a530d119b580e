// The fingers that are on the page. Once there are two, they only zoom and pan until all have
// lifted.
import browser
import extra/gestures { Motion }
import ../rules/section { Line }
import ./hand
import ./selection
import ./slice

pub var is_under_way = false

var fingers = gestures.Pointers.new()

// With no finger in the frame, it's the whole page that she means to zoom.
var is_in_frame = false

// The selected shape and her own section, before the first finger could change them.
var before: (Int?, Line?) = (none, none)

pub const frame = ".board .zoomable-frame"

// This has to hear of each finger before the rest of the page does, and keeps a pinch from that.
pub fn land(event: browser.PointerEvent) {
  if event.pointer_type != "touch" { return }
  if event.is_primary {
    (@fingers, @is_under_way, @is_in_frame) = (gestures.Pointers.new(), false, false)
    @before = (selection.shape?.id, slice.chosen)
  }

  @fingers.press(finger_of(event))
  if event.target?.as<Element>()?.closest(frame) is not none { @is_in_frame = true }
  if @fingers.count() < 2 { return }

  event.stop_propagation()
  @is_under_way = true
  hand.abandon()
  selection.select(@before.0)
  slice.choose(@before.1)
}

// Returns how the face is to move, in the window's pixels, if this is part of a pinch on it.
pub fn slide(event: browser.PointerEvent) -> Motion? {
  if event.pointer_type != "touch" { return none }
  motion = @fingers.move(finger_of(event))
  if not @is_under_way { return none }
  event.stop_propagation()
  if @is_in_frame { motion } else { none }
}

pub fn lift(event: browser.PointerEvent) {
  @fingers.cancel(finger_of(event))
  if @fingers.count() == 0 { @is_under_way = false }
}

fn finger_of(event: browser.PointerEvent) -> PointerEvent {
  PointerEvent { id: event.pointer_id, x: event.client_x, y: event.client_y, touch: true }
}
