import ./helpers { channel, outline, stroke }

// A slow model of whether the top layer has cloth, which is none within rounding of a ring's edge.
fn has_top_cloth(shapes: [Shape], point: Point) -> Bool? {
  var has_cloth = true
  for shape in shapes {
    distances = shape.lines().map(line => shape.distance_from(line, point))
    rings = shape.rings()
    if rings.any(ring => distances.any(each => each.is_near(F64(ring.reach), 2.0))) { return none }
    if rings.first_where(ring => distances.any(each => each < F64(ring.reach))) is some(ring) {
      has_cloth = ring.shows == 0
    }
  }

  has_cloth
}

test "between the nodes, the cloth is just where the shapes leave it" (
  places: [(u8, u8); 8],
  is_smooth: Bool,
  is_line_in_front: Bool,
) {
  set_time_limit(120s)
  points = places.map(((x, y)) => Point { x: 1000 + Int(x) * 13, y: 1000 + Int(y) * 11 })
  var shapes = [
    stroke(points[..3].list(), 7, 0, channels: [channel(2.5, 1)]),
    Shape { ..outline(points[3..].list(), 1), is_smooth, repeats: 2 },
  ]

  if is_line_in_front { shapes.reverse() }
  field = Relief(shapes, 1).fields[0]
  for i in 0..1500 {
    point = Point { x: 810 + i * 3571 % 5000, y: 810 + i * 3 }
    if has_top_cloth(shapes, point) is some(has_cloth) { expect (field.at(point) > 0) == has_cloth }
  }
}
