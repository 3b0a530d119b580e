// Zooming with two fingers. Once there are two on the page, they only zoom and pan until all have
// lifted.
import browser
import page
import extra/gestures { Motion }
import extra/zoomable { Zoom }
import ../rules/framing
import ../rules/section { Line }
import ../state/hand
import ../state/selection
import ../state/slice
import ../state/studio

pub var is_under_way = false

var fingers = gestures.Pointers.new()

// With no finger in the frame, it's the whole page that she means to zoom.
var is_in_frame = false

// The selected shape and her own section, before the first finger could change them.
var before: (Int?, Line?) = (none, none)

const frame = ".board .zoomable-frame"

// This goes round the face's frame, which can't follow a pinch by itself, since it isn't told of a
// finger that's on a shape or outside it.
pub view PinchToZoom(edit zoom: Zoom, children: view(), ...div) {
  // The zoom to go back to, for as long as the page is hearing of a finger that has left a pinch.
  var zoom_at_lift: Zoom? = none

  // A listener that captures hears an event before the rest of the page does, and any other after.
  fn listen() {
    window.on_pointerdown(event => land(event), capture: true)
    window.on_pointermove(event => follow(slide(event) else return), capture: true)
    window.on_pointercancel(event => lift(event), capture: true)

    // The frame has seen a pinch's first finger land but not move, so it takes the lift for a tap,
    // and zooms if that's the second in a row. So the zoom is noted before the frame hears of the
    // lift, and put back after.
    window.on_pointerup(event => note_zoom_and_lift(event), capture: true)
    window.on_pointerup(_ => put_zoom_back())
  }

  fn follow(motion: Motion) {
    box = page.rect(frame) else panic("the board has a frame")
    in_frame = Motion { ..motion, x: motion.x - box.x, y: motion.y - box.y }
    framing.follow(edit @zoom, in_frame, studio.panel, box.width, box.height)
  }

  // The last finger ends the pinch, so the zoom is noted first.
  fn note_zoom_and_lift(event: browser.PointerEvent) {
    if @is_under_way { @zoom_at_lift = @zoom }
    lift(event)
  }

  fn put_zoom_back() { @zoom = @zoom_at_lift.take() else return }

  <div on.mount={listen()} ...>children()</div>
}

// A second finger is kept from the rest of the page, and undoes what the first had begun.
fn land(event: browser.PointerEvent) {
  if event.pointer_type != "touch" { return }
  if event.is_primary {
    (@fingers, @is_under_way, @is_in_frame) = (gestures.Pointers.new(), false, false)
    @before = (selection.shape?.id, slice.chosen)
  }

  @fingers.press(finger_of(event))
  if event.target?.as<Element>()?.closest(frame) is not none { @is_in_frame = true }
  if @fingers.count() < 2 { return }

  event.stop_propagation()
  @is_under_way = true
  hand.abandon()
  selection.select(@before.0)
  slice.choose(@before.1)
}

// Returns how the face is to move, in the window's pixels, if this is part of a pinch on it.
fn slide(event: browser.PointerEvent) -> Motion? {
  if event.pointer_type != "touch" { return none }
  motion = @fingers.move(finger_of(event))
  if not @is_under_way { return none }
  event.stop_propagation()
  if @is_in_frame { motion } else { none }
}

fn lift(event: browser.PointerEvent) {
  @fingers.cancel(finger_of(event))
  if @fingers.count() == 0 { @is_under_way = false }
}

fn finger_of(event: browser.PointerEvent) -> PointerEvent {
  PointerEvent { id: event.pointer_id, x: event.client_x, y: event.client_y, touch: true }
}
