// The changing of the panel's size.
import ../rules/panel { Panel }
import ../rules/resizing { Fit }
import ./pen
import ./studio

pub var is_asking = false

// The shape in hand is finished first, so that it moves with the rest.
pub fn begin() {
  pen.pick_up(none)
  @is_asking = true
}

pub fn cancel() { @is_asking = false }

// If a shape is in the way, this fails and changes nothing.
pub fn finish(panel: Panel, fit: Fit) {
  studio.replace_with(studio.design.resized(panel, fit))
  @is_asking = false
}
