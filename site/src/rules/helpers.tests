// Short ways for tests to write designs, with lengths in millimetres, and to read their patterns.
import ./design { Allowance, Design }
import ./geometry { Bounds, Loop, Point, bounds, in_mm, rounded }
import ./panel { Panel, usual_panel }
import ./pattern { Pattern }
import ./section { Band, Line, bands, pieces }
import ./shape { Channel, Depth, Shape }

// Moves a place off the tracing grid, by this many hundredths of a millimetre.
pub type Shift = Int where 0 <= it < 50

pub fn at(x: F64, y: F64) -> Point { Point { x: rounded(x * 100.0), y: rounded(y * 100.0) } }

pub fn sized(width: Int, height: Int) -> Panel {
  Panel { width: width * 100, height: height * 100 }
}

pub fn channel(width: F64, shows: Depth) -> Channel {
  Channel { width: rounded(width * 100.0), shows }
}

pub fn box(
  left: F64,
  top: F64,
  right: F64,
  bottom: F64,
  fill: Depth,
  channels: List<Channel> = [],
) -> Shape {
  points: List<Point> = [at(left, top), at(right, top), at(right, bottom), at(left, bottom)]
  Shape { id: 0, name: "Box", form: :outline, points, fill, channels }
}

pub fn outline(points: List<Point>, fill: Depth) -> Shape {
  Shape { ..box(0, 0, 1, 1, fill), points }
}

pub fn stroke(points: List<Point>, width: F64, fill: Depth, channels: List<Channel> = []) -> Shape {
  Shape { id: 0, name: "Line", form: :stroke(rounded(width * 100.0)), points, fill, channels }
}

// From the top, the stack is red, yellow, green and black. The shapes' ids count from 1.
pub fn design_of(
  shapes: [Shape],
  allowance: Allowance = 150,
  panel: Panel = usual_panel,
) -> Design {
  var design = Design("Test", [:red, :yellow, :green, :black], allowance: allowance, panel: panel)
  for shape in shapes {
    _ = design.add(shape) else panic("a test's shape fits its design")
  }

  design
}

// These two triangles hold circles of 2.4 and 3 mm. A ruler shows 3.2 and 4 mm across them.
pub fn small_triangle(fill: Depth) -> Shape {
  outline([at(40, 50), at(44.8, 50), at(42.4, 46.8)], fill)
}

pub fn full_triangle(fill: Depth) -> Shape { outline([at(40, 50), at(46, 50), at(43, 46)], fill) }

pub fn by_shape(take design: Design) -> Design {
  design.order = :by_shape
  design
}

pub fn named(name: Str, shape: Shape) -> Shape { Shape { ..shape, name } }

// Left shows green and Right black, each in a yellow channel.
pub fn two_windows() -> Design {
  design_of([
    named("Left", box(20, 20, 60, 60, 2, channels: [channel(4, 1)])),
    named("Right", box(100, 20, 140, 60, 3, channels: [channel(4, 1)])),
  ])
}

// Bar runs into the green box and starts higher, so their one opening in the top cloth is Bar's.
// It's 2 mm from Near.
pub fn run_together() -> Design {
  design_of([
    named("Deep", box(20, 40, 60, 80, 2)),
    named("Near", box(92, 20, 130, 60, 1)),
    named("Bar", box(50, 20, 90, 60, 1)),
  ])
}

pub fn tenths(length: Int) -> Int { rounded(F64(length) / 10.0) }

// The left, top, right and bottom of a loop, in tenths of a millimetre.
pub fn extent(points: Loop) -> List<Int> {
  Bounds { left, top, right, bottom } = bounds(points)
  [left, top, right, bottom].map(tenths)
}

// Each flag in words, as "2 mm strip in layer 1", and if asked, "by Left and Right".
pub fn flags_in(design: Design, with_shapes: Bool = false) -> List<Text> {
  Pattern(design).flags.map(flag => {
    names = flag.shape_ids().map(id => design.shape(id)?.name else never).join(" and ")
    "{in_mm(flag.narrowest.width())} {flag.cause.side.name} in layer {flag.cause.layer + 1}"
      + if with_shapes { " by {names}" } else { "" }
  })
}

// What a section shows from above, at this time.
pub fn bands_along(line: Line, pattern: Pattern, time: Int) -> List<Band> {
  layers = List.filled_by(pattern.layer_count, layer => pieces(pattern, layer, time, line))
  bands(layers, line.length())
}
