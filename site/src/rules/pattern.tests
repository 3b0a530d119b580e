import ./cloth { topmost }
import ./drawing { Drawing, Spot, spot_at }
import ./field
import ./geometry { Point }
import ./helpers { at, box, channel, design_of, flags_in, outline, sized, stroke }
import ./panel { usual_panel }
import ./shape { Channel, Depth, Mirror, Shape }
import ./tangles { sized_tangle, tangle }

// The box is green, in a yellow channel that is 5 mm wide. Each allowance is 2 mm.
fn nested() -> Pattern {
  Pattern(design_of([box(50, 50, 80, 80, 2, channels: [channel(5, 1)])], allowance: 200))
}

// The layers that show at 1 mm steps, going in through the left side of the box.
fn shown(pattern: Pattern, time: Int) -> Text {
  stack = pattern.stack(time)
  List.filled_by(10, i => "{topmost(stack, at(44.5 + F64(i), 65)) else 9}").join("")
}

test "a cut opens all but the allowance, and the fold opens the rest" {
  pattern = nested()
  expect [0, 99, 100, 150, 200, 300, 400, 500, 600].map(time => shown(pattern, time)) == [
    "0000000000", "0000000000", "0001111111", "0011111111", "0111111111", "0111111111",
    "0111111122", "0111112222", "0111112222",
  ]
}

test "a strip is flagged before each cut that makes it, and before no other step" {
  pattern =
    Pattern(design_of([box(100, 20, 120, 40, 1), box(20, 20, 40, 40, 1), box(42, 20, 60, 40, 1)]))
  expect pattern.flags.map(flag => (flag.cause.shapes, flag.narrowest.width() / 10))
    == [((2, 3), 20)]
  expect List.filled_by(9, n => pattern.warnings(step_at(n)).size) == [0, 0, 0, 1, 0, 0, 1, 0, 0]
}

test "a flag gives the width of the channel, even at its round ends" {
  design = design_of([stroke([at(30, 50), at(70, 63)], 5, 1)], allowance: 400)
  expect flags_in(design) == ["5 mm channel in layer 1"]
}

test "only the steps before the first changed cut are shared" {
  first = Pattern(design_of([box(20, 20, 40, 40, 2), box(60, 20, 80, 40, 1)]))
  second = Pattern(design_of([box(20, 20, 40, 40, 2), box(61, 20, 80, 40, 1)]))
  expect first.steps_shared(second) == 3 and first.steps_shared(first) == 9
}

test "on the largest panel, mirrors, the border, a long row and a flag are all in their places" {
  design = design_of(
    [
      Shape { ..stroke([at(30, 40)], 10, 1), mirror: :both },
      box(480, 200, 500, 300, 1),
      Shape { ..stroke([at(15, 100), at(15, 120)], 3, 1), repeats: 50, spacing: 900 },
      outline([at(440, 450), at(444.8, 450), at(442.4, 446.8)], 1),
    ],
    panel: sized(500, 500),
  )

  pattern = Pattern(design)
  stack = pattern.stack(pattern.end())
  yellow = [at(30, 40), at(470, 40), at(30, 460), at(470, 460), at(491, 250), at(456, 110)]
  expect yellow.all(point => topmost(stack, point) == 1)
  expect [at(493, 250), at(465, 110), at(210, 40)].all(point => topmost(stack, point) == 0)
  expect pattern.cuts.map(cut => cut.edges.size) == [4, 1, 50, 1]
  expect flags_in(design) == ["2.4 mm channel in layer 1"]
}

test "a row that runs far off the panel stops at the border" {
  row = Shape { ..box(20, 20, 30, 30, 1), repeats: 50, spacing: 10_000, mirror: :across }
  pattern = Pattern(design_of([row], panel: sized(425, 60)))
  expect pattern.cuts.map(cut => cut.edges.size) == [8] and pattern.flags.is_empty()
}

test "a star that's drawn in one stroke has its arms cut, and not its middle" {
  star = outline([at(120, 40), at(144, 112), at(82, 68), at(158, 68), at(96, 112)], 1)
  pattern = Pattern(design_of([star]))
  stack = pattern.stack(pattern.end())
  expect topmost(stack, at(120, 80)) == 0
  expect [at(120, 60), at(98, 72), at(142, 72)].all(point => topmost(stack, point) == 1)
}

type Across = Int where 0 <= it <= 12
type Millimetres = Int where 1 <= it <= 8
type InStack = Int where 0 <= it <= 3

// A small shape on a coarse grid in the panel's corner, where it overlaps others and the border.
data Doodle {
  points: [(Across, Across); 4],
  line_width: Millimetres?,
  is_smooth: Bool,
  mirror: Mirror,
  fill: InStack,
  channels: [(Millimetres, InStack); 2],
}

fn Doodle.shape(self) -> Shape {
  Shape {
    id: 0,
    name: "Doodle",
    form: if @line_width is some(width) { :stroke(width * 100) } else { :outline },
    points: @points.map(((x, y)) => Point { x: x * 710, y: y * 530 }),
    fill: @fill,
    channels: @channels.map(((width, shows)) => Channel { width: width * 100, shows }),
    is_smooth: @is_smooth,
    mirror: @mirror,
  }
}

// Spots all over the panel's corner, and others that are just over 0.1 mm to each side of an edge.
fn spots_to_try(drawing: Drawing) -> List<Spot> {
  var spots = List.filled_by(300, i => Spot { x: F64(31 + i * 3571 % 10_000), y: F64(17 + i * 27) })
  traces = drawing.traces()
  for i in 0..400 {
    brink = traces[i * 3571 % traces.size].brink(F64(i * 61 % 101) / 100.0)
    spots += [-11.0, 11.0].map(aside => brink.at.moved(brink.across, aside))
  }

  spots
}

// Where a layer of the finished panel differs from the drawing, more than 0.1 mm from its edge.
fn miscut(design: Design) -> List<(Int, Point)> {
  (drawing, pattern) = (Drawing(design.shapes, design.panel), Pattern(design))
  points = spots_to_try(drawing).map(spot => spot.point())
  var found = List<(Int, Point)>()
  for layer, cloth in pattern.stack(pattern.end()) {
    for point in points {
      (spot, has_cloth) = (spot_at(point), cloth.covers(point))
      if drawing.has_cloth(layer, spot) == has_cloth { continue }
      is_at_edge = spot.around(10.0).any(near => drawing.has_cloth(layer, near) == has_cloth)
      if not is_at_edge and not drawing.is_crumb(layer, spot) { found.push((layer, point)) }
    }
  }

  found
}

test "the finished face has the colors that she designed" (doodles: [Doodle; 3]) {
  set_time_limit(180s)
  expect miscut(design_of(doodles.map(doodle => doodle.shape()))) == []
}

test "a tangle of shapes has the colors that she designed" (seed: u32) {
  set_time_limit(180s)
  expect miscut(tangle(seed)) == []
}

// The places on a fold that have no edge of the drawn design within 0.1 mm.
fn invented(design: Design) -> List<Point> {
  (drawing, pattern) = (Drawing(design.shapes, design.panel), Pattern(design))
  var found = List<Point>()
  for layer in 0..design.base() {
    outline = drawing.outline(layer)
    for fold in pattern.cloth(layer, pattern.end()).holes {
      for i, point in fold {
        for spot in [
          spot_at(point),
          spot_at(point).mixed(spot_at(fold[(i + 1) % fold.size]), 0.5),
        ] {
          if outline.near(spot, 10.0).is_empty() { found.push(spot.point()) }
        }
      }
    }
  }

  found
}

test "every fold lies along an edge that she drew" (seed: u32) {
  set_time_limit(240s)
  expect invented(tangle(seed)) == []
}

test "at any size, the colors and the folds are those that she drew" (seed: u32) {
  set_time_limit(300s)
  design = sized_tangle(seed)
  expect miscut(design) == [] and invented(design) == []
}

test "the scissors never have to go through a layer above" (doodles: [Doodle; 3]) {
  set_time_limit(180s)
  relief = field.Relief(doodles.map(doodle => doodle.shape()), 3, usual_panel)
  for layer in 1..relief.fields.size {
    (upper, lower) = (relief.fields[layer - 1].clearances, relief.fields[layer].clearances)
    expect upper.size.all_below(at => upper[at] <= lower[at])
  }
}
