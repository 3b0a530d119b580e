import ./field { Relief }
import ./geometry { Bounds, bounds, rounded }
import ./helpers { at, box, channel, stroke }
import ./shape { Shape }

fn traced(shapes: [Shape], layer: Int) -> List<Opening> {
  openings(Relief(shapes, 3).fields[layer])
}

// The left, top, right and bottom of a loop, in tenths of a millimetre.
fn extent(points: Loop) -> List<Int> {
  Bounds { left, top, right, bottom } = bounds(points)
  [left, top, right, bottom].map(length => rounded(F64(length) / 10.0))
}

test "each layer's opening nests inside the one above, by a channel's width" {
  shapes = [box(50, 50, 70, 60, 3, channels: [channel(2.5, 2), channel(4, 1)])]
  expect traced(shapes, 0).map(opening => extent(opening.rim)) == [[435, 435, 765, 665]]
  expect traced(shapes, 1).map(opening => extent(opening.rim)) == [[475, 475, 725, 625]]
  expect traced(shapes, 2).map(opening => extent(opening.rim)) == [[500, 500, 700, 600]]
}

test "a figure in the top cloth is an island in its channel" {
  [opening] = traced([box(50, 50, 70, 60, 0, channels: [channel(3, 1)])], 0) else never
  expect opening.islands.map(extent) == [[500, 500, 700, 600]]
  expect extent(opening.rim) == [470, 470, 730, 630]
}

test "an opening in an island is another opening, and a later island is still the first one's" {
  found = traced(
    [
      box(20, 20, 120, 80, 1), box(30, 30, 60, 70, 0), box(40, 40, 50, 60, 1),
      box(80, 45, 90, 55, 0),
    ],
    0,
  )
  expect found.map(opening => opening.islands.size) == [2, 0]
}

test "shapes that overlap make one opening" {
  expect traced([box(20, 20, 40, 40, 1), box(30, 30, 60, 50, 1)], 0).size == 1
}

test "the border is never cut" {
  expect traced([box(0, 0, 240, 160, 1)], 0).map(opening => extent(opening.rim))
    == [[80, 80, 2320, 1520]]
}

test "a dot's edge is a circle, to a twentieth of a millimetre" {
  [opening] = traced([stroke([at(50.13, 60.37)], 6, 1)], 0) else never
  expect opening.rim.all(point => point.distance(at(50.13, 60.37)).is_near(300.0, 5.0))
}
