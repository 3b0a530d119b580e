import ./design { Allowance }
import ./geometry { in_mm }
import ./helpers { at, box, design_of, outline }
import ./pattern { Pattern, step_at }
import ./shape { Shape }

// These two triangles point at each other, 2.2 mm apart.
fn left(fill: Depth) -> Shape { outline([at(25, 33.2), at(40.1, 40.2), at(25, 47.2)], fill) }

fn right(fill: Depth) -> Shape {
  outline([at(57.4, 33.2), at(42.3, 40.2), at(57.4, 47.2)], fill)
}

fn window() -> Shape { box(15, 20, 70, 60, 1) }

fn titles(shapes: [Shape], allowance: Allowance = 150) -> List<Text> {
  Pattern(design_of(shapes, allowance: allowance)).flags.map(
    flag => "{in_mm(flag.narrowest.width)} {flag.cause.side.name} in layer {flag.cause.layer + 1}"
  )
}

test "two points that are too near are flagged before each of their cuts" {
  expect titles([left(1), right(1)]) == ["2.2 mm strip in layer 1"]
  pattern = Pattern(design_of([left(1), right(1)]))
  expect List.filled_by(6, n => pattern.warnings(step_at(n)).size) == [1, 0, 0, 1, 0, 0]
}

test "two points with two allowances between them pass" {
  expect titles([left(1), right(1).moved(at(0.8, 0))]) == []
}

test "a point that's too near a straight edge is flagged" {
  expect titles([left(1), box(42.7, 25, 60, 55, 1)]) == ["2.6 mm strip in layer 1"]
}

test "every gap in a row of teeth is marked" {
  tooth = outline([at(30.2, 50.2), at(40.2, 50.2), at(35.2, 41.5)], 1)
  row = Shape { ..tooth, repeats: 6, spacing: 1240 }
  expect titles([row]) == ["2.4 mm strip in layer 1"]
  pinches = Pattern(design_of([row])).flags[0].pinches
  for n in 0..5 {
    expect pinches.any(pinch => pinch.middle().distance(at(41.4 + 12.4 * F64(n), 50.2)) < 10.0)
  }
}

test "points in a lower layer are flagged there alone" {
  expect titles([window(), left(2), right(2)]) == ["2.2 mm strip in layer 2"]
}

test "a channel between two points of cloth is flagged" {
  expect titles([window(), left(0), right(0)]) == ["2.2 mm channel in layer 1"]
}
