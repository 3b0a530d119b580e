// Short ways to write designs in tests. Their lengths are in millimetres.
import ./geometry { Point, rounded }
import ./shape { Channel, Depth, Shape }

pub fn at(x: F64, y: F64) -> Point { Point { x: rounded(x * 100.0), y: rounded(y * 100.0) } }

pub fn channel(width: F64, shows: Depth) -> Channel {
  Channel { width: rounded(width * 100.0), shows }
}

pub fn box(
  left: F64,
  top: F64,
  right: F64,
  bottom: F64,
  fill: Depth,
  channels: List<Channel> = [],
) -> Shape {
  points: List<Point> = [at(left, top), at(right, top), at(right, bottom), at(left, bottom)]
  Shape { id: 0, name: "Box", form: :outline, points, fill, channels }
}

pub fn stroke(points: List<Point>, width: F64, fill: Depth, channels: List<Channel> = []) -> Shape {
  Shape { id: 0, name: "Line", form: :stroke(rounded(width * 100.0)), points, fill, channels }
}
