import ./geometry { in_mm }
import ./pattern { Pattern }

fn narrow_places(sample: Sample) -> List<Text> {
  design = sample.design()
  Pattern(design).flags.map(flag => {
    (first, second) = flag.cause.shapes
    names = [first, second].map(id => design.shape(id)?.name else "").join(" and ")
    "{flag.cause.layer + 1}: {flag.cause.side.name} of {in_mm(flag.narrowest.width())} by {names}"
  })
}

test "the fish has one narrow place to mend, and the other samples have none" {
  expect Sample.all.map(narrow_places)
    == [["1: strip of 1.9 mm by Fish and Bubbles"], [], [], [], []]
}

test "that is the width which the drawn lines give, with no grid" {
  [body, _, _, _, bubbles, ..] = fish() else never
  gap = body.distance_from(body.line(), bubbles.points[0]) - F64(body.reach() + bubbles.reach())
  expect in_mm(rounded(gap)) == "1.9 mm"
}

test "the blouse is 400 × 330, and has no bare patch of ground 3 cm across" {
  design = Sample.blouse.design()
  expect design.panel == Panel { width: 40_000, height: 33_000 }
  for y in 1000..=32_000 by 1000 {
    for x in 1000..=39_000 by 1000 {
      expect design.shape_at(Point { x, y }, slack: 1500) is not none
    }
  }
}
