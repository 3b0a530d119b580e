import ./geometry { Point, in_mm, rounded }
import ./helpers { Shift, at, box, channel, design_of, extent, outline, stroke }
import ./marks { Side }
import ./shape { Shape }

// The narrowest strip or channel that is marked, as it would be shown.
fn narrowest(shapes: [Shape], side: Side, allowance: Allowance = 150) -> Text? {
  marks = cuts_for(design_of(shapes, allowance: allowance)).flat_map(cut => cut.marks)
  in_mm(try marks.filter(mark => mark.side() == side).map(mark => mark.width()).min())
}

fn is_clear(shapes: [Shape], allowance: Allowance = 150) -> Bool {
  cuts_for(design_of(shapes, allowance: allowance)).all(cut => cut.marks.is_empty())
}

test "cuts go from the top layer down, and the base has none" {
  cuts =
    cuts_for(design_of([box(20, 20, 40, 40, 3), box(60, 20, 80, 40, 1), box(90, 20, 99, 40, 0)]))
  expect cuts.map(cut => (cut.layer, cut.shape)) == [(0, 1), (0, 2), (1, 1), (2, 1)]
}

test "the cutting line is one allowance into the opening, on both sides of a channel" {
  [cut] = cuts_for(
    design_of([stroke([at(50, 50)], 20, 0, channels: [channel(8, 1)])], allowance: 200)
  ) else never
  expect cut.edges.map(edge => extent(edge.fold)) == [[320, 320, 680, 680], [400, 400, 600, 600]]
  expect cut.edges.map(edge => extent(edge.cutting_line))
    == [[340, 340, 660, 660], [380, 380, 620, 620]]
}

test "a channel with no cloth to spare is slit along its middle" {
  [cut] = cuts_for(design_of([stroke([at(30, 50), at(70, 50)], 2, 1)])) else never
  expect cut.edges[0].cutting_line.all(
    point => point.distance_to_segment(at(30, 50), at(70, 50)) <= 15.0
  )
}

test "the cut runs into a corner, so that the cloth can turn there" {
  [cut] = cuts_for(design_of([box(20, 20, 60, 60, 1)], allowance: 300)) else never
  expect cut.edges[0].cutting_line.any(point => point.distance(at(20, 20)) < 100.0)
  expect cut.edges[0].cutting_line.has(at(40, 23))
}

test "a strip between two shapes is marked when it's under two allowances, and only then" {
  expect narrowest([box(20, 20, 40, 40, 1), box(42.9, 20, 60, 40, 1)], :strip) == "2.9 mm"
  expect is_clear([box(20, 20, 40, 40, 1), box(43, 20, 60, 40, 1)])
  expect narrowest([box(20, 20, 40, 40, 1), box(43, 20, 60, 40, 1)], :strip, allowance: 200)
    == "3 mm"
}

test "a strip between two channels of one shape is marked" {
  channels = [channel(4, 1), channel(2, 0), channel(4, 1)].list()
  expect narrowest([stroke([at(80, 80)], 20, 0, channels: channels)], :strip) == "2 mm"
}

test "a narrow channel is marked, but a narrow step between two layers isn't" {
  expect narrowest([box(20, 20, 60, 60, 0, channels: [channel(2.5, 1)])], :channel) == "2.5 mm"
  expect is_clear([box(20, 20, 60, 60, 2, channels: [channel(1, 1)])])
}

test "a strip in a lower layer is marked there, though the top layer has none" {
  cuts =
    cuts_for(design_of([box(10, 10, 90, 60, 1), box(20, 20, 40, 40, 2), box(42, 20, 60, 40, 2)]))
  expect cuts.map(cut => (cut.layer, cut.marks.is_empty())) == [(0, true), (1, false), (1, false)]
}

test "a corner that points at an edge makes a narrow place" {
  wedge = outline([at(42, 30), at(60, 15), at(60, 45)], 1)
  expect narrowest([box(20, 20, 40, 40, 1), wedge], :strip) == "2 mm"
}

test "a long taper and a tiny triangle are marked, and an ordinary corner isn't" {
  expect narrowest([outline([at(20, 30), at(80, 22), at(80, 38)], 1)], :channel) is not none
  tiny = outline([at(50, 50), at(53, 50), at(51.5, 52.6)], 0)
  expect narrowest([box(20, 20, 90, 90, 1), tiny], :strip) is not none
  expect is_clear([outline([at(20, 20), at(50, 20), at(35, 46)], 1)])
}

// A turn is in degrees.
type Turn = Int where 0 <= it < 180
type Halves = Int where 2 <= it <= 8

// A line 30 mm long, that is `aside` from the middle of the panel.
fn slit(shift: Shift, turn: Turn, aside: Int, width: Int) -> Shape {
  (sine, cosine) = (F64(turn).to_radians().sin(), F64(turn).to_radians().cos())
  ends = [-1500.0, 1500.0].map(along => Point {
    x: 12000 + shift + rounded(along * cosine - F64(aside) * sine),
    y: 8000 + shift / 2 + rounded(along * sine + F64(aside) * cosine),
  })

  stroke(ends, F64(width) / 100.0, 1)
}

test "at any angle, two allowances pass and a tenth less is marked" (
  shift: Shift,
  turn: Turn,
  halves: Halves,
) {
  set_time_limit(120s)
  (allowance, width) = (halves * 50, halves * 100)
  first = slit(shift, turn, 0, width)
  expect is_clear([first, slit(shift, turn, 2 * width, width)], allowance: allowance)
  expect narrowest([first, slit(shift, turn, 2 * width - 10, width)], :strip, allowance: allowance)
    == in_mm(width - 10)
  expect narrowest([slit(shift, turn, 0, width - 10)], :channel, allowance: allowance)
    == in_mm(width - 10)
}

test "the corners of a large triangle are never marked" (
  shift: Shift,
  turn: Turn,
  is_island: Bool,
) {
  set_time_limit(120s)
  corners = [0, 120, 240].map(degrees => {
    angle = F64(turn + degrees).to_radians()
    Point {
      x: 12000 + shift + rounded(1500.0 * angle.cos()),
      y: 8000 + rounded(1500.0 * angle.sin()),
    }
  })

  expect is_clear(
    if is_island {
      [box(90, 50, 150, 110, 1), outline(corners, 0)].list()
    } else {
      [outline(corners, 1)].list()
    }
  )
}

type Gap = Int where 60 <= it <= 400
type Radius = Int where 200 <= it <= 1500

test "the gap between two dots is marked if it's narrow, and measured to a tenth" (
  turn: Turn,
  gap: Gap,
  radius: Radius,
) {
  set_time_limit(120s)
  (angle, apart) = (F64(turn).to_radians(), F64(300 + gap + radius))
  second = Point {
    x: 12_000 + rounded(apart * angle.cos()),
    y: 8000 + rounded(apart * angle.sin()),
  }

  design = design_of([stroke([at(120, 80)], 6, 1), stroke([second], F64(radius) / 50.0, 1)])
  widths = cuts_for(design).map(cut => cut.marks.map(mark => mark.width()).min())
  if gap <= 285 {
    expect widths.size == 2 and widths.all(width => ((width else 9999) - gap).abs() <= 10)
  }

  if gap >= 300 { expect widths == [none, none] }
}

test "a very thin neck is measured between its edges, and not between their points" {
  dots = [stroke([at(120, 80)], 6, 1), stroke([at(115.16, 82.91)], 4, 1)]
  widths = cuts_for(design_of(dots)).flat_map(cut => cut.marks).map(mark => mark.width())

  // The dots are 0.65 mm apart, and their nearest traced points are over a tenth farther.
  expect 60 <= (widths.min() else never) <= 72
}
