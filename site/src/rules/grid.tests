import ./drawing { Drawing, Spot, spot_at }
import ./helpers { channel, stroke }
import ./shape { Mirror }

test "every distance is the one that trying each segment gives" (
  places: [(u8, u8); 4],
  mirror: Mirror,
  is_wide: Bool,
) {
  set_time_limit(120s)
  points = places.map(((x, y)) => Point { x: Int(x) * 94, y: Int(y) * 62 })
  line = stroke(points, 3, 1, channels: [channel(if is_wide { 30.0 } else { 1.0 }, 2)])
  shape = Shape { ..line, mirror, repeats: 2 }
  var distances = List.filled(columns * rows, unreached)
  measure(edit distances, shape)

  (drawing, nudge) = (Drawing([shape]), Spot { x: 1e-5, y: 1e-8 })
  for at in 0..distances.size by 173 {
    gap = drawing.distance(0, spot_at(node(at % columns, at / columns)).moved(nudge, 1.0))
    expect distances[at]
      == if gap < F64(shape.reach() + far) { gap.to_int_clamped() } else { unreached }
  }
}
