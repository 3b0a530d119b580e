import ./cloth { Cloth }
import ./field { Relief }
import ./helpers { Shift, at, box, channel, extent, outline, stroke }
import ./panel { usual_panel }
import ./shape { Shape }

fn traced(shapes: [Shape], layer: Int) -> List<Opening> {
  openings(Relief(shapes, 3, usual_panel).fields[layer])
}

test "each layer's opening nests inside the one above, by a channel's width" {
  shapes = [box(50, 50, 70, 60, 3, channels: [channel(2.5, 2), channel(4, 1)])]
  expect traced(shapes, 0).map(opening => extent(opening.rim)) == [[435, 435, 765, 665]]
  expect traced(shapes, 1).map(opening => extent(opening.rim)) == [[475, 475, 725, 625]]
  expect traced(shapes, 2).map(opening => extent(opening.rim)) == [[500, 500, 700, 600]]
}

test "a figure in the top cloth is an island in its channel" {
  [opening] = traced([box(50, 50, 70, 60, 0, channels: [channel(3, 1)])], 0) else never
  expect opening.islands.map(extent) == [[500, 500, 700, 600]]
  expect extent(opening.rim) == [470, 470, 730, 630]
}

test "an opening in an island is another opening, and a later island is still the first one's" {
  found = traced(
    [
      box(20, 20, 120, 80, 1), box(30, 30, 60, 70, 0), box(40, 40, 50, 60, 1),
      box(80, 45, 90, 55, 0),
    ],
    0,
  )
  expect found.map(opening => opening.islands.size) == [2, 0]
}

test "shapes that overlap make one opening" {
  expect traced([box(20, 20, 40, 40, 1), box(30, 30, 60, 50, 1)], 0).size == 1
}

test "the border is never cut" {
  expect traced([box(0, 0, 240, 160, 1)], 0).map(opening => extent(opening.rim))
    == [[80, 80, 2320, 1520]]
}

test "a dot's edge is a circle, to a twentieth of a millimetre" {
  [opening] = traced([stroke([at(50.13, 60.37)], 6, 1)], 0) else never
  expect opening.rim.all(point => point.distance(at(50.13, 60.37)).is_near(300.0, 5.0))
}

type Hairline = Int where 2 <= it < 50

test "a sliver that passes between the nodes is kept, and so is what it surrounds" (
  gap: Hairline,
  shift: (Shift, Shift),
) {
  set_time_limit(120s)
  tiles = List.filled_by(3, row => {
    tile = box(20, 20, 25, 25, 1)
      .moved(Point { x: shift.0, y: shift.1 + row * (500 + gap) }, usual_panel)
    Shape { ..tile, repeats: 3, spacing: 500 + gap }
  })

  found = traced(tiles, 0)
  expect found.size == 9 and found.all(opening => opening.islands.is_empty())
}

type Sliver = Int where 10 <= it < 50

test "a sliver is kept though it lies by itself between the nodes" (
  width: Sliver,
  shift: Shift,
  is_upright: Bool,
) {
  (start, end) = (F64(3000 + shift) / 100.0, F64(3000 + shift + width) / 100.0)
  sliver = if is_upright { box(start, 25, end, 35, 1) } else { box(25, start, 35, end, 1) }
  expect traced([sliver], 0).size == 1
  expect traced([box(20, 20, 40, 40, 1), Shape { ..sliver, fill: 0 }], 0)[0].islands.size == 1
}

test "a sliver is kept where it lies along an edge, between the same two rows" {
  [opening] = traced([box(20, 20.1, 40, 40, 1), box(25, 20.2, 35, 20.45, 0)], 0) else never
  expect opening.islands.map(extent) == [[250, 202, 350, 205]]
}

test "outlines that share a side leave no crack" {
  halves = [
    outline([at(20, 20), at(50.3, 20), at(20, 41.7)], 1),
    outline([at(50.3, 20), at(50.3, 41.7), at(20, 41.7)], 1),
  ]

  expect traced(halves, 0).map(opening => extent(opening.rim)) == [[200, 200, 503, 417]]
}

test "a line leaves no crack where it meets a side, a slanting line or one of an odd width" {
  upright = [at(30, 20), at(30, 40)].list()
  expect [
    [box(20, 20, 40, 40, 1), stroke([at(20, 42), at(40, 42)], 4, 1)],
    [stroke([at(20, 20), at(50, 60)], 5, 1), stroke([at(24, 17), at(54, 57)], 5, 1)],
    [stroke(upright, 3.01, 1), stroke(upright, 3.01, 1).moved(at(3.01, 0), usual_panel)],
  ].map(shapes => traced(shapes, 0).size) == [1, 1, 1]
}

test "a shape that's covered exactly, or has no area, leaves no hairline" {
  corners = [at(20, 20), at(50.3, 23), at(27, 41.7)].list()
  expect traced([outline(corners, 1), outline(corners.reversed(), 0)], 0) == []
  expect traced([box(20, 20, 26, 40, 1), stroke([at(23, 10), at(23, 50)], 6, 0)], 0) == []
  expect traced([outline([at(20, 20), at(20, 30), at(20, 40)], 1)], 0) == []
}

type Place = Int where 0 <= it <= 30

// These overlap at every angle, and leave spikes, crumbs and hairlines.
test "in a tangle of shapes, every edge is traced to a twentieth of a millimetre" (
  places: [(Place, Place); 12],
  is_smooth: Bool,
) {
  set_time_limit(120s)
  points = places.map(((x, y)) => Point { x: 1000 + x * 70, y: 1000 + y * 50 })
  shapes = [
    Shape { ..outline(points[..5].list(), 1), repeats: 2, spacing: 130 },
    Shape { ..stroke(points[5..9].list(), 1, 0, channels: [channel(1, 1)]), is_smooth },
    outline(points[9..].list(), 0),
  ]

  field = Relief(shapes, 1, usual_panel).fields[0]
  face = Cloth { holes: openings(field).flat_map(opening => [opening.rim] + opening.islands) }
  expect face.holes.flatten().all(point => field.at(point).abs() <= 5)

  // A crumb that's dropped has no point this far from its edge.
  for i in 0..400 {
    point = Point { x: 810 + i * 3571 % 2600, y: 810 + i * 5 }
    if field.at(point).abs() > 40 { expect face.covers(point) == (field.at(point) > 0) }
  }
}
