import ./helpers { at, box, channel, stroke }
import ./panel { usual_panel }

test "channels nest outward, from an outline or from the sides of a stroke" {
  channels: List<Channel> = [channel(3, 2), channel(4.5, 1)]
  expect box(10, 10, 20, 20, 0, channels: channels).rings().map(ring => ring.reach) == [0, 300, 750]
  expect stroke([at(9, 9)], 8, 0, channels: channels).rings().map(ring => ring.reach)
    == [400, 700, 1150]
}

test "repeats go to the right, and each is mirrored" {
  dots = Shape { ..stroke([at(20, 30)], 4, 1), repeats: 2, mirror: :both }
  expect dots.lines(usual_panel).flatten() == [
    at(20, 30), at(30, 30), at(220, 30), at(210, 30), at(20, 130), at(30, 130), at(220, 130),
    at(210, 130),
  ]
}

test "a shape reaches as far as its outermost channel" {
  figure = box(20, 20, 60, 60, 0, channels: [channel(3, 1)])
  expect figure.reaches(at(40, 40), 0, usual_panel) and figure.reaches(at(62.9, 40), 0, usual_panel)
  expect not figure.reaches(at(63.1, 40), 0, usual_panel)
    and figure.reaches(at(63.1, 40), 20, usual_panel)
}

test "a shape that is pushed off the panel stops at the edge, and isn't squashed" {
  expect box(10, 10, 30, 20, 1).moved(at(-50, 500), usual_panel).points
    == box(0, 150, 20, 160, 1).points
}
