// What dragging or clicking on a shape does to it.
import ./geometry { Point }
import ./panel { Panel }
import ./shape { Shape, most_points }

// Moves a shape so that the copy which was grabbed follows the pointer, even if it's a mirror
// image.
pub fn dragged(shape: Shape, from: Point, to: Point, panel: Panel) -> Shape {
  nearest = shape.lines(panel).find_min_by(line => shape.distance_from(line, from))
    else panic("a shape has a line")
  image = nearest / shape.repeats
  (flips_x, flips_y) = match shape.mirror {
    :off => (false, false)
    :across => (image == 1, false)
    :down => (false, image == 1)
    :both => (image % 2 == 1, image >= 2)
  }

  offset = to.minus(from)
  flipped = Point {
    x: if flips_x { -offset.x } else { offset.x },
    y: if flips_y { -offset.y } else { offset.y },
  }

  shape.moved(flipped, panel)
}

// The nearest of some points to a place, if it's within reach.
pub fn point_near(points: [Point], place: Point, reach: F64) -> Int? {
  at = try points.find_min_by(point => point.squared_distance(place))
  if points[at].distance(place) <= reach { at } else { none }
}

// Removes the point that's at a place, or else adds one there if that's on the drawn line.
pub fn with_point_toggled(shape: Shape, place: Point, reach: F64, panel: Panel) -> Shape {
  var points = shape.points
  if point_near(points, place, reach) is some(at) {
    if points.size > (if shape.is_closed() { 3 } else { 2 }) { points.remove(at) }
  } else if points.size < most_points and shape.distance_from(shape.line(), place).abs() <= reach {
    gaps = List.filled_by(shape.segments(points).size, i => shape.distance_from_side(i, place))
    side = gaps.find_min_by(gap => gap) else panic("even a dot has a side")
    points.insert(side + 1, panel.nearest(place))
  }

  Shape { ..shape, points }
}
