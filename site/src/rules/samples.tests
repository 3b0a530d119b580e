import ./geometry { in_mm }
import ./helpers { flags_in }

test "the fish has one narrow place to mend, and the other samples have none" {
  expect Sample.all.map(sample => flags_in(sample.design(), with_shapes: true))
    == [["1.9 mm strip in layer 1 by Fish and Bubbles"], [], [], [], []]
}

test "the fish's strip is 1.9 mm wide between the drawn lines too, with no grid" {
  [body, _, _, _, bubbles, ..] = fish() else never
  gap = body.distance_from(body.line(), bubbles.points[0]) - F64(body.reach() + bubbles.reach())
  expect in_mm(rounded(gap)) == "1.9 mm"
}

test "the blouse is 400 × 330, and has no bare patch of ground 3 cm across" {
  design = Sample.blouse.design()
  expect design.panel == Panel { width: 40_000, height: 33_000 }
  for y in 1000..=32_000 by 1000 {
    for x in 1000..=39_000 by 1000 {
      expect design.shape_at(Point { x, y }, slack: 1500) is not none
    }
  }
}
