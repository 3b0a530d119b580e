// Designs to start from. Their lengths are written in millimetres.
import ./design { Design }
import ./geometry { Point, mm, rounded }
import ./panel { Panel }
import ./shape { Channel, Depth, Form, Mirror, Repeats, Shape }

pub table Sample | label: Str {
  fish           | "Reef fish"
  turtle         | "Sea turtle"
  lesson         | "First lesson"
  blouse         | "Blouse panel"
  blank          | "Blank panel"
}

pub fn Sample.design(self) -> Design {
  match self {
    :fish => with_shapes(Design(@label, [:red, :yellow, :turquoise, :black]), fish())
    :turtle => with_shapes(Design(@label, [:black, :orange, :pink, :lime, :blue]), turtle())
    :lesson => with_shapes(Design(@label, [:maroon, :orange, :green], allowance: 3 * mm), lesson())
    :blouse => with_shapes(
      Design(@label, [:maroon, :orange, :turquoise, :black], panel: blouse_panel),
      blouse(),
    )
    :blank => Design("My mola", [:red, :yellow, :green, :black])
  }
}

// The bubbles are a little too close to the fish, so that there's a narrow place to mend.
fn fish() -> List<Shape> {
  body = [
    (52, 80), (66, 60), (94, 50), (128, 54), (158, 69), (175, 64), (193, 55), (188, 80), (193, 105),
    (175, 96), (158, 91), (128, 106), (94, 110), (66, 100),
  ]
  ribs = figure("Ribs", line(3.5), [(93, 63), (99, 80), (93, 97)], 0, [(2, 1)])
  zigzag = [(16, 38), (23, 48), (16, 59), (23, 70), (16, 80)]
  slit = figure("Slits", line(3), [(16, 14), (16, 26)], 3, [(1.5, 1)])
  [
    smooth(figure("Fish", :outline, body, 2, [(3.5, 3), (3, 1), (3.5, 0), (3.5, 3)])),
    repeated(smooth(ribs), 4, 12.5),
    figure("Eye", line(6), [(72, 77)], 3, [(2, 1), (3.5, 0)]),
    figure("Tail", :outline, [(160, 80), (179, 72), (179, 88)], 0, [(2, 1)]),
    mirrored(figure("Bubbles", line(7), [(44, 51)], 2, [(2.5, 1)]), :down),
    mirrored(figure("Waves", line(3), zigzag, 2, [(1.5, 1)]), :both),
    mirrored(repeated(slit, 11, 10.4), :both),
  ]
}

fn turtle() -> List<Shape> {
  shell = [(120, 52), (143, 61), (151, 86), (141, 112), (120, 125), (99, 112), (89, 86), (97, 61)]
  front = [(96, 58), (76, 38), (54, 42), (42, 60), (62, 54), (88, 72)]
  back = [(92, 104), (76, 118), (70, 138), (88, 132), (104, 116)]
  head = [(120, 18), (130, 28), (127, 50), (113, 50), (110, 28)]
  diamond = [(120, 75), (130, 88), (120, 101), (110, 88)]
  skin: List<(F64, Depth)> = [(2, 2), (2, 1)]
  slit = figure("Slits", line(3), [(16, 78), (16, 106)], 3, [(1.5, 1)])
  [
    mirrored(smooth(figure("Front flippers", :outline, front, 3, skin)), :across),
    mirrored(smooth(figure("Back flippers", :outline, back, 3, skin)), :across),
    smooth(figure("Head", :outline, head, 3, skin)),
    mirrored(figure("Eyes", line(4), [(115, 30)], 4, []), :across),
    smooth(figure("Shell", :outline, shell, 4, [(3, 2), (3.5, 1)])),
    figure("Diamond", :outline, diamond, 2, [(3.5, 0), (3.5, 1), (3.5, 3)]),
    mirrored(figure("Suns", line(6), [(26, 26)], 4, [(2.5, 2), (3.5, 0), (3.5, 1)]), :both),
    mirrored(repeated(slit, 6, 10), :across),
  ]
}

// Wide channels and a generous allowance, as for a beginner.
fn lesson() -> List<Shape> {
  [
    figure("Diamond", :outline, [(120, 58), (142, 80), (120, 102), (98, 80)], 2, [
      (7, 1), (7, 0), (7, 1),
    ]),
    mirrored(figure("Suns", line(16), [(44, 42)], 2, [(8, 1)]), :both),
  ]
}

const blouse_panel = Panel { width: 400 * mm, height: 330 * mm }

// Four fish swim toward the sun, and slits fill the ground between them. Just one quarter is drawn.
fn blouse() -> List<Shape> {
  body = [
    (172, 88), (158, 69), (130, 60), (100, 63), (74, 77), (59, 72), (44, 63), (49, 88), (44, 113),
    (59, 104), (74, 99), (100, 113), (130, 116), (158, 107),
  ]
  ribs = figure("Ribs", line(3.5), [(100, 75), (95, 88), (100, 101)], 0, [(2, 1)])
  quarter = [
    smooth(figure("Fish", :outline, body, 2, [(3.5, 3), (3, 1), (3.5, 0), (3.5, 1)])),
    repeated(smooth(ribs), 4, 12.5),
    figure("Eyes", line(6), [(154, 88)], 3, [(2, 1), (3.5, 0)]),
    figure("Tails", :outline, [(76, 88), (57, 81), (57, 95)], 0, [(2, 1)]),
    figure("Sun", line(20), [(200, 165)], 3, [(4, 2), (4, 1), (4, 0), (4, 2), (3, 1)]),
    repeated(figure("Outer bubbles", line(6), [(76, 48)], 3, [(2, 1)]), 2, 100),
    repeated(figure("Inner bubbles", line(6), [(76, 128)], 3, [(2, 1)]), 2, 100),
    slits("Outer slits", 15, 14, 36, 19, 2),
    slits("Inner slits", 15, 140, 160, 16, 2),
    slits("Side slits", 15, 47, 129, 1, 2),
    slits("Middle slits", 195, 47, 129, 1, 2),
  ]

  quarter.map(shape => mirrored(shape, :both))
}

// A row of upright slits, from the one at x.
fn slits(name: Str, x: Int, top: Int, bottom: Int, count: Repeats, fill: Depth) -> Shape {
  repeated(figure(name, line(3), [(x, top), (x, bottom)], fill, [(1.5, 1)]), count, 10)
}

fn with_shapes(take design: Design, shapes: [Shape]) -> Design {
  for shape in shapes { design.add(shape) }
  design
}

fn figure(
  name: Str,
  form: Form,
  points: [(Int, Int)],
  fill: Depth,
  channels: [(F64, Depth)],
) -> Shape {
  Shape {
    id: 0,
    name,
    form,
    points: points.map(((x, y)) => Point { x: x * mm, y: y * mm }),
    fill,
    channels: channels.map(((width, shows)) => Channel { width: length(width), shows }),
  }
}

fn length(millimetres: F64) -> Int { rounded(millimetres * F64(mm)) }
fn line(width: F64) -> Form { :stroke(length(width)) }
fn smooth(shape: Shape) -> Shape { Shape { ..shape, is_smooth: true } }
fn mirrored(shape: Shape, mirror: Mirror) -> Shape { Shape { ..shape, mirror } }

fn repeated(shape: Shape, repeats: Repeats, spacing: F64) -> Shape {
  Shape { ..shape, repeats, spacing: length(spacing) }
}
