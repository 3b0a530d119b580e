// How a panel is fitted into the frame that shows it. The frame has the usual panel's proportions.
import extra/gestures { Motion }
import extra/zoomable/zoom { Extent, Zoom }
import ./geometry { Point }
import ./panel { Panel, usual_panel }

// How much of the frame the face fills each way, before any zoom.
pub fn width_share(panel: Panel) -> F64 {
  F64(panel.width) / (F64(usual_panel.width) * panel.bulk())
}

pub fn height_share(panel: Panel) -> F64 {
  F64(panel.height) / (F64(usual_panel.height) * panel.bulk())
}

// A large panel zooms in further.
pub fn most_zoom(panel: Panel) -> F64 { 8.0 * max(panel.bulk(), 1.0) }

// Handles and numbers are drawn at this scale, so that they keep their size on the screen.
pub fn handle_scale(panel: Panel, zoom: Zoom) -> F64 { panel.bulk() / zoom.scale }

// Lines keep their width too, but grow with the zoom once they're at full size.
pub fn line_weight(panel: Panel, zoom: Zoom) -> F64 {
  max(handle_scale(panel, zoom), min(panel.bulk(), 1.0))
}

// The same zoom, with a point as near the middle of the frame as it can be.
pub fn centered_on(point: Point, panel: Panel, zoom: Zoom) -> Zoom {
  scale = handle_scale(panel, zoom)
  Zoom.new(
    scale: zoom.scale,
    x: centered(point.x, panel.width, F64(usual_panel.width) * scale),
    y: centered(point.y, panel.height, F64(usual_panel.height) * scale),
  )
}

// The share of a side to put in the middle of the frame, which shows this much of it. The panel
// stops where its edge meets the frame's.
fn centered(place: Int, side: Int, shown: F64) -> F64 {
  half = min(shown / F64(side), 1.0) / 2.0
  (F64(place) / F64(side)).clamp(half, 1.0 - half)
}

// Moves and zooms the face with a gesture, in a frame of this many pixels.
pub fn follow(edit zoom: Zoom, motion: Motion, panel: Panel, width: F64, height: F64) {
  zoom.follow(
    motion,
    Extent(width, width * width_share(panel)),
    Extent(height, height * height_share(panel)),
    most_zoom(panel),
  )
}
