// Random designs for tests, which are small and crowded so that their shapes meet in every way.
import random { Rng }
import ./design { Design }
import ./geometry { Point, mm, rounded }
import ./helpers { box, design_of, sized }
import ./panel { Panel, usual_panel }
import ./shape { Channel, Mirror, Shape }

// In one design of two every length is a whole number of millimetres, so that edges meet exactly.
// Some lie over the border, and the others where they can run into their mirror images.
pub fn tangle(seed: Int) -> Design { tangle_on(usual_panel, Point { x: 500, y: 500 }, seed) }

// The same on a panel of any size. Those that lie over the border do so at its far corner.
pub fn sized_tangle(seed: Int) -> Design {
  var rng = random.new(seed + 1)
  [width, height] = List.filled_by(2, _ => [60, 500, 60 + rng.below(441)][rng.below(3)]) else never
  panel = sized(width, height)
  tangle_on(panel, Point { x: panel.width - 29 * mm, y: panel.height - 29 * mm }, seed)
}

fn tangle_on(panel: Panel, by_border: Point, seed: Int) -> Design {
  var rng = random.new(seed)
  grain = if rng.chance(0.5) { mm } else { 1 }
  is_central = rng.chance(0.5)
  corner = if is_central {
    panel.middle().minus(Point { x: 20 * mm, y: 20 * mm })
  } else {
    by_border
  }

  shapes = List.filled_by(1 + rng.below(4), _ => {
    shape = any_shape(edit rng, grain).moved(corner, panel)
    if is_central and rng.chance(0.2) {
      Shape { ..shape, mirror: Mirror.all[rng.below(4)] }
    } else {
      shape
    }
  })

  design_of(shapes, allowance: length(edit rng, 1, 4, max(grain / 2, 1)), panel: panel)
}

// An island or a hole of any outline, about as large as two allowances. Half of them are what's
// left inside a line, and some have a dot taken out.
pub fn scrap(seed: Int) -> Design {
  var rng = random.new(seed)
  (allowance, fill) = (length(edit rng, 1, 4, 1), rng.below(2))
  middle = Point { x: length(edit rng, 40, 41, 1), y: length(edit rng, 40, 41, 1) }
  (count, turn, is_left) = (3 + rng.below(1 + rng.below(10)), rng.float() * 360.0, rng.chance(0.5))
  points = List.filled_by(count, i => {
    angle = (turn + (F64(i) + rng.float() / 3.0) * 360.0 / F64(count)).to_radians()
    radius = F64(allowance) * (0.7 + rng.float() * 4.0 / F64(min(count, 5) - 1))
    reach = radius + if is_left { 100.0 } else { 0.0 }
    middle.plus(Point { x: rounded(reach * angle.cos()), y: rounded(reach * angle.sin()) })
  })

  piece = Shape { ..box(0, 0, 1, 1, fill), points, is_smooth: rng.chance(0.25) }
  var shapes: List<Shape> = [box(15, 15, 65, 65, 1 - fill), piece]
  other = Shape { ..piece, form: :stroke(2 * mm), fill: 1 - fill }
  if is_left { shapes.push(Shape { ..other, points: points + [points[0]] }) }
  if rng.chance(0.2) {
    shapes.push(Shape { ..other, points: [points[0].toward(middle, rng.float())] })
  }

  design_of(shapes, allowance: allowance)
}

fn any_shape(edit rng: Rng, grain: Int) -> Shape {
  (first, second) = (any_point(edit rng, grain), any_point(edit rng, grain))
  is_line = rng.chance(0.5)
  points: List<Point> = match rng.below(5) {
    0 if is_line => [first, Point { x: first.x, y: second.y }]
    0 => [first, Point { x: second.x, y: first.y }, second, Point { x: first.x, y: second.y }]
    1 if is_line => [first, Point { x: second.x, y: first.y }]
    1 => [first, second, second.plus(Point { x: 0, y: length(edit rng, 0, 3, grain) })]
    else =>
      List.filled_by(rng.below(3) + if is_line { 1 } else { 3 }, _ => any_point(edit rng, grain))
  }

  Shape {
    id: 0,
    name: "Tangle",
    form: if is_line { :stroke(length(edit rng, 1, 8, grain)) } else { :outline },
    points,
    fill: rng.below(4),
    channels: List.filled_by(rng.below(3), _ => {
      Channel { width: length(edit rng, 1, 5, grain), shows: rng.below(4) }
    }),
    is_smooth: rng.chance(0.25),
    repeats: if rng.chance(0.25) { 2 } else { 1 },
    spacing: length(edit rng, 1, 12, grain),
  }
}

fn any_point(edit rng: Rng, grain: Int) -> Point {
  step = if grain == 1 { 1 } else { 2 * grain }
  Point { x: length(edit rng, 0, 24, step), y: length(edit rng, 0, 24, step) }
}

// From `least` to `most` millimetres.
fn length(edit rng: Rng, least: Int, most: Int, grain: Int) -> Int {
  least * mm + rng.below((most - least) * mm / grain + 1) * grain
}
