import ./helpers { at, sized }

test "a panel fills the frame one way, and keeps its proportions" {
  panels = [sized(240, 160), sized(60, 80), sized(480, 80)]
  expect panels.map(panel => (width_share(panel), height_share(panel)))
    == [(1.0, 1.0), (0.5, 1.0), (1.0, 0.25)]
}

test "a point is centered, unless that would bring the panel's edge into the frame" {
  zoom = centered_on(at(90, 10), usual_panel, Zoom.new(scale: 2.0))
  expect (zoom.scale, zoom.x, zoom.y) == (2.0, 0.375, 0.25)
}
