import ./drawing { Drawing, Spot, spot_at }
import ./helpers { channel, sized, stroke }
import ./shape { Mirror }

test "every distance is the one that trying each segment gives" (
  places: [(u8, u8); 4],
  mirror: Mirror,
  is_wide: Bool,
  size: u8,
) {
  set_time_limit(120s)
  panel = [sized(240, 160), sized(500, 500), sized(61, 257)][Int(size) % 3]
  points = places.map(((x, y)) => Point { x: panel.width * x / 255, y: panel.height * y / 255 })
  line = stroke(points, 3, 1, channels: [channel(if is_wide { 30.0 } else { 1.0 }, 2)])
  shape = Shape { ..line, mirror, repeats: 2 }
  grid = Grid(panel)
  var distances = List.filled(grid.columns * grid.rows, unreached)
  measure(edit distances, shape, grid)

  (drawing, nudge) = (Drawing([shape], panel), Spot { x: 1e-5, y: 1e-8 })
  for at in 0..distances.size by 173 {
    gap = drawing.distance(0, spot_at(node(at % grid.columns, at / grid.columns)).moved(nudge, 1.0))
    expect distances[at]
      == if gap < F64(shape.reach() + far) { gap.to_int_clamped() } else { unreached }
  }
}
