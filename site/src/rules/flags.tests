import ./aiming { line_across }
import ./design { Allowance }
import ./geometry { Point, in_mm, rounded }
import ./helpers {
  Shift, at, bands_along, box, design_of, flags_in, full_triangle, outline, small_triangle, stroke,
}
import ./panel { usual_panel }
import ./pattern { Pattern, step_at }
import ./shape { Shape }

// These two triangles point at each other, 2.2 mm apart.
fn left(fill: Depth) -> Shape { outline([at(25, 33.2), at(40.1, 40.2), at(25, 47.2)], fill) }

fn right(fill: Depth) -> Shape {
  outline([at(57.4, 33.2), at(42.3, 40.2), at(57.4, 47.2)], fill)
}

fn window() -> Shape { box(15, 20, 70, 60, 1) }

fn titles(shapes: [Shape], allowance: Allowance = 150) -> List<Text> {
  flags_in(design_of(shapes, allowance: allowance))
}

test "two points that are too near are flagged before each of their cuts" {
  expect titles([left(1), right(1)]) == ["2.2 mm strip in layer 1"]
  pattern = Pattern(design_of([left(1), right(1)]))
  expect List.filled_by(6, n => pattern.warnings(step_at(n)).size) == [1, 0, 0, 1, 0, 0]
}

test "two points with two allowances between them pass" {
  expect titles([left(1), right(1).moved(at(0.8, 0), usual_panel)]) == []
}

test "a point that's too near a straight edge is flagged" {
  expect titles([left(1), box(42.7, 25, 60, 55, 1)]) == ["2.6 mm strip in layer 1"]
}

test "every gap in a row of teeth is marked" {
  tooth = outline([at(30.2, 50.2), at(40.2, 50.2), at(35.2, 41.5)], 1)
  row = Shape { ..tooth, repeats: 6, spacing: 1240 }
  expect titles([row]) == ["2.4 mm strip in layer 1"]
  marks = Pattern(design_of([row])).flags[0].marks
  for n in 0..5 {
    expect marks.any(mark => mark.middle().distance(at(41.4 + 12.4 * F64(n), 50.2)) < 10.0)
  }
}

test "points in a lower layer are flagged there alone" {
  expect titles([window(), left(2), right(2)]) == ["2.2 mm strip in layer 2"]
}

test "a channel between two points of cloth is flagged" {
  expect titles([window(), left(0), right(0)]) == ["2.2 mm channel in layer 1"]
}

test "a round island of two allowances passes, and a smaller one is flagged" {
  ground = box(20, 20, 60, 60, 1)
  expect titles([ground, stroke([at(40.2, 40.1)], 3, 0)]) == []
  expect titles([ground, stroke([at(40.2, 40.1)], 2.8, 0)]) == ["2.8 mm strip in layer 1"]
}

test "a round hole of two allowances passes" {
  expect titles([stroke([at(40.3, 40.4)], 2, 1)], allowance: 100) == []
}

test "a line through a corner and on to the next shape isn't a second narrow place" {
  shapes = [box(20, 22.1, 40, 40, 1), outline([at(40.6, 20), at(60, 39.4), at(40.6, 50)], 1)]
  expect titles(shapes) == ["0.6 mm strip in layer 1"]
}

test "two lines that meet exactly leave no strip between them" {
  lines = [stroke([at(190, 0), at(190, 160)], 6, 1), stroke([at(196, 0), at(196, 160)], 6, 2)]
  expect titles(lines) == []
  expect Pattern(design_of(lines)).cuts.map(cut => (cut.layer, cut.edges.size)) == [(0, 1), (1, 1)]
}

fn square_window() -> Shape { box(20, 20, 80, 80, 1) }

test "an island with no room for a circle of two allowances is flagged with the one that fits" {
  large = outline([at(45, 55), at(54.4, 55), at(49.7, 46.86)], 0)
  expect titles([square_window(), large], allowance: 400) == ["5.4 mm strip in layer 1"]
  expect titles([square_window(), small_triangle(0)]) == ["2.4 mm strip in layer 1"]
}

test "an island that a ruler shows to be too narrow is flagged with its circle too" {
  tiny = outline([at(40, 50), at(43.6, 50), at(41.8, 47.6)], 0)
  expect titles([square_window(), tiny]) == ["1.8 mm strip in layer 1"]
}

test "every hole in a row of small triangles is marked" {
  row = Shape { ..small_triangle(1), repeats: 10, spacing: 900 }
  expect titles([row]) == ["2.4 mm channel in layer 1"]
  marks = Pattern(design_of([row])).flags[0].marks
  for n in 0..10 {
    expect marks.any(mark => mark.middle().distance(at(42.4 + 9.0 * F64(n), 48.8)) < 10.0)
  }
}

test "a triangle that just holds two allowances passes" {
  expect titles([full_triangle(1)]) == []
  expect titles([square_window(), full_triangle(0)]) == []
  expect titles([full_triangle(1)], allowance: 200) == ["3 mm channel in layer 1"]
}

test "a small hole in a lower layer is flagged there alone, and Play stops before it" {
  shapes = [square_window(), small_triangle(2)]
  expect titles(shapes) == ["2.4 mm channel in layer 2"]
  pattern = Pattern(design_of(shapes))
  expect not pattern.has_warnings(0) and pattern.next_stop(0) == 3 and pattern.step_count() == 6
}

test "an island that a line leaves needs room as much as one that's drawn" {
  line = stroke([at(40, 60), at(53.2, 60), at(46.6, 51.2), at(40, 60)], 4, 1)
  expect titles([line]) == ["2.6 mm strip in layer 1"]
}

test "a tooth of 45 degrees needs no room of its own" {
  points: List<Point> = [
    at(20, 20), at(80, 20), at(80, 60), at(53.5, 60), at(50, 51.55), at(46.5, 60), at(20, 60),
  ]
  expect titles([outline(points, 1)], allowance: 400) == []
}

// Turns and angles are in degrees.
type Turn = Int where 0 <= it < 360
type Tenths = Int where 10 <= it <= 40

// A lean turns a corner off the line of its gap, by up to all that leaves its point nearest.
type Lean = Int where -100 <= it <= 100

// The sharpest corners are the hardest, so half of those that are drawn have 40 degrees. A straight
// edge has 180.
type Angle = Int where -100 <= it <= 180

type Making = drawn | bend | crossing

fn place(shift: (Shift, Shift)) -> Point { Point { x: 12_000 + shift.0, y: 8000 + shift.1 } }

fn polar(from: Point, degrees: F64, length: F64) -> Point {
  angle = degrees.to_radians()
  from.plus(Point { x: rounded(length * angle.cos()), y: rounded(length * angle.sin()) })
}

// Shapes that leave a corner of `fill` at `tip`, which opens toward `turn`. A bend or a crossing is
// made by lines of the other cloth, which trim a larger corner down to this one.
fn corner(making: Making, tip: Point, turn: F64, angle: F64, fill: Depth) -> List<Shape> {
  trim = if making is :drawn { 0.0 } else { 100.0 / (angle / 2.0).to_radians().sin() }
  apex = polar(tip, turn, -trim)
  [first, far, second] =
    [-0.5, 0.0, 0.5].map(share => polar(apex, turn + share * angle, 3000.0)) else never
  piece = outline([apex, first, far, second], fill)
  match making {
    :drawn => [piece]
    :bend => [piece, stroke([first, apex, second], 2, 1 - fill)]
    :crossing => [piece, stroke([first, apex], 2, 1 - fill), stroke([apex, second], 2, 1 - fill)]
  }
}

// Pieces of red lie in a yellow window, and pieces of yellow are holes in the red.
fn pattern_of(shapes: List<Shape>, fill: Depth, allowance: Allowance) -> Pattern {
  ground = box(70, 30, 170, 130, 1 - fill)
  Pattern(design_of([ground] + shapes, allowance: allowance))
}

fn reaches(pattern: Pattern, tip: Point) -> Bool {
  pattern.cuts.any(
    cut => cut.points.any(point => tip.distance_to_segment(point.at, point.after) <= 10.0)
  )
}

// How wide the finished panel's band is in the middle of the section across a flag.
fn width_in_section(pattern: Pattern, flag: Flag) -> Int {
  line = line_across(flag.spot(), usual_panel)
  band = bands_along(line, pattern, pattern.end()).first_where(each => 2 * each.to >= line.length())
    else never
  band.to - band.from
}

type Fill = Int where 0 <= it <= 1
type Percent = Int where 0 <= it <= 100

test "a gap at a corner is measured from its very point, and a full one passes" (
  shift: (Shift, Shift),
  turn: Turn,
  corners: [(Angle, Lean); 2],
  making: Making,
  fill: Fill,
  tenths: Tenths,
  narrowing: Percent,
) {
  set_time_limit(240s)
  needed = 20 * tenths
  for gap in [needed + 1, needed - 20, needed - 20 - (needed - 40) * narrowing / 100] {
    tips = [place(shift), polar(place(shift), F64(turn), F64(gap))]
    var shapes = List<Shape>()
    for i, (drawn, lean) in corners {
      angle = F64(max(drawn, 40))
      facing = F64(turn + 180 * (1 - i)) + (90.0 - angle / 2.0) * F64(lean) / 100.0
      shapes += corner(if i == 0 { making } else { :drawn }, tips[i], facing, angle, fill)
    }

    pattern = pattern_of(shapes, fill, 10 * tenths)
    expect tips.all(tip => reaches(pattern, tip))
    expect pattern.flags.is_empty() == (gap > needed)
    expect pattern.flags.all(flag => (flag.cause.side is :strip) == (fill == 1))
    flag = pattern.flags.min_by(each => each.narrowest.width()) else continue
    expect (flag.narrowest.width() - gap).abs() <= 10
    expect (width_in_section(pattern, flag) - gap).abs() <= 10
    expect pattern.cuts.size.all_below(cut => pattern.has_warnings(3 * cut))
  }
}

type Taper = Int where 5 <= it <= 35

test "a corner of 40 degrees is no narrow place, and a sharper taper is" (
  shift: (Shift, Shift),
  turn: Turn,
  making: Making,
  fill: Fill,
  tenths: Tenths,
  taper: Taper,
) {
  set_time_limit(240s)
  wide = pattern_of(corner(making, place(shift), F64(turn), 40.0, fill), fill, 10 * tenths)
  expect wide.flags.is_empty() and reaches(wide, place(shift))
  sharp = pattern_of(corner(:drawn, place(shift), F64(turn), F64(taper), fill), fill, 10 * tenths)
  expect sharp.flags.map(flag => flag.cause.side is :strip) == [fill == 0]
}

test "wherever it sits, a dot of two allowances passes and one that's 0.2 mm smaller is flagged" (
  shift: (Shift, Shift),
  fill: Fill,
  tenths: Tenths,
) {
  set_time_limit(120s)
  for less in [0, 20] {
    width = 20 * tenths - less
    dot = stroke([place(shift)], F64(width) / 100.0, fill)

    // Each repeat sits differently on the grid.
    flags = pattern_of([Shape { ..dot, repeats: 3, spacing: 1717 }], fill, 10 * tenths).flags
    expect flags.size == if less == 0 { 0 } else { 1 }
    for flag in flags {
      expect (flag.narrowest.width() - width).abs() <= 10
        and (flag.cause.side is :strip) == (fill == 0)
      expect Set.of(flag.marks.map(mark => mark.anchor().place.edge)).size == 3
    }
  }
}

type Wide = Int where 40 <= it <= 70

// A triangle whose sides touch a circle of this radius. Its third corner is 40 degrees or more too.
fn triangle_round(center: Point, radius: F64, turn: Turn, angles: (Wide, Wide)) -> List<Point> {
  var toward = F64(turn), points = List<Point>()
  for angle in [angles.0, angles.1, 180 - angles.0 - angles.1] {
    half = F64(angle) / 2.0
    points.push(polar(center, toward + 90.0 - half, radius / half.to_radians().sin()))
    toward += 180.0 - 2.0 * half
  }

  points
}

test "however a triangle lies, it passes with room for two allowances, and else gives its circle" (
  shift: (Shift, Shift),
  turn: Turn,
  angles: (Wide, Wide),
  fill: Fill,
  tenths: Tenths,
  narrowing: Percent,
) {
  set_time_limit(240s)
  needed = 20 * tenths
  for width in [needed, needed - 20, needed - 20 - (needed - 120) * narrowing / 100] {
    piece = outline(triangle_round(place(shift), F64(width) / 2.0, turn, angles), fill)
    flags = pattern_of([piece], fill, 10 * tenths).flags
    expect flags.size == if width == needed { 0 } else { 1 }
    for flag in flags {
      expect ((flag.narrowest.width() + 5) / 10 * 10 - width).abs() <= 10
      expect (flag.cause.side is :strip) == (fill == 0)
      expect line_across(flag.spot(), usual_panel).middle().distance(place(shift)) <= 10.0
    }
  }
}

test "a slit or a ring that's flagged between its edges needs no circle" {
  ring = [small_triangle(1), stroke([at(42.4, 48.8)], 1, 0)].list()
  slit = [stroke([at(30, 50), at(70, 63)], 2, 1)].list()
  for shapes in [ring, slit] {
    flags = Pattern(design_of(shapes)).flags.filter(flag => flag.cause.side is :channel)
    expect flags.size == 1 and flags[0].narrowest.width() <= 200
    expect not flags[0].marks.any(mark => mark is :circle(_))
  }
}

test "a small piece with a taper is one flag, which gives the taper's width" {
  [flag] =
    Pattern(design_of([outline([at(40, 50), at(45, 48.6), at(45, 51.4)], 1)])).flags else never
  circles = flag.marks.filter(mark => mark is :circle(_))
  expect circles.map(circle => in_mm(circle.width())) == ["2.1 mm"] and flag.narrowest.width() < 150
}

test "a piece that's just short between calipers is flagged, though it has no neck that is" {
  leaning = outline([at(40, 50), at(43.5, 50), at(43.75, 51.94), at(40.25, 51.94)], 1)
  expect titles([leaning], allowance: 100) == ["1.9 mm channel in layer 1"]
}

test "every copy of a hole that three shapes leave is in one flag" {
  corners = [at(40, 60), at(49.6, 60), at(44.8, 53.6)]
  sides = List.filled_by(3, i => stroke([corners[i], corners[(i + 1) % 3]], 2.4, 0))
  shapes =
    ([outline(corners, 1)] + sides).map(shape => Shape { ..shape, repeats: 8, spacing: 1717 })
  flags = Pattern(design_of(shapes)).flags
  expect flags.map(flag => (flag.cause.shapes, flag.marks.size)) == [((2, 4), 8)]
  expect titles(shapes) == ["2.4 mm channel in layer 1"]
}
