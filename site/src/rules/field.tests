import ./drawing { Drawing, spot_at }
import ./helpers { channel, outline, stroke }
import ./panel { usual_panel }

test "between the nodes, the cloth is just where the shapes leave it" (
  places: [(u8, u8); 8],
  is_smooth: Bool,
  is_line_in_front: Bool,
) {
  set_time_limit(120s)
  points = places.map(((x, y)) => Point { x: 1000 + Int(x) * 13, y: 1000 + Int(y) * 11 })
  var shapes = [
    stroke(points[..3].list(), 7, 0, channels: [channel(2.5, 1)]),
    Shape { ..outline(points[3..].list(), 1), is_smooth, repeats: 2 },
  ]

  if is_line_in_front { shapes.reverse() }
  (field, drawing) = (Relief(shapes, 1, usual_panel).fields[0], Drawing(shapes, usual_panel))
  for i in 0..1500 {
    point = Point { x: 810 + i * 3571 % 5000, y: 810 + i * 3 }
    (spot, has_cloth) = (spot_at(point), field.at(point) > 0)

    // Rounding can move an edge by two hundredths.
    expect drawing.has_cloth(0, spot) == has_cloth
      or spot.around(2.0).any(near => drawing.has_cloth(0, near) == has_cloth)
  }
}
