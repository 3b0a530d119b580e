import ./cloth { topmost }
import ./design { Design }
import ./helpers { at, box, channel, design_of, flags_in, sized, stroke }
import ./pattern { Pattern }
import ./samples { Sample }
import ./tangles { sized_tangle }

fn row(spacing: Spacing) -> Design {
  design_of([Shape { ..stroke([at(100, 60), at(100, 100)], 3, 1), repeats: 2, spacing }])
}

test "a drawing that keeps its size moves with the panel's middle" {
  fish = Sample.fish.design().resized(sized(400, 330), :keep)
  expect fish.shapes[2].points == [at(152, 162)]
  expect flags_in(fish, with_shapes: true) == ["1.9 mm strip in layer 1 by Fish and Bubbles"]
  expect fish.resized(sized(240, 160), :keep) == Sample.fish.design()
  expect row(1000).resized(sized(241, 159), :keep).shapes[0].points[0] == at(100.5, 59.5)
}

test "a point can go to the panel's very edge, and no further" {
  design = design_of([box(20, 20, 60, 60, 1)])
  narrower = design.resized(sized(200, 160), :keep)
  expect narrower.shapes[0].points == box(0, 20, 40, 60, 1).points
  stack = Pattern(narrower).stack(300)
  expect [7.9, 8.1, 39.9, 40.1].map(x => topmost(stack, at(x, 40)) else 9) == [0, 1, 1, 0]
  expect design.resized(each(sized(199, 160), sized(240, 119)), :keep) fails Obstacle.off_panel(
    "Box"
  )
}

test "channels and copies that run off the panel aren't in the way" {
  dots = Shape { ..stroke([at(140, 80)], 8, 1, channels: [channel(30, 2)]), repeats: 9 }
  expect design_of([dots]).resized(sized(60, 60), :keep).shapes[0].points == [at(50, 30)]
}

test "scaling goes by the smaller factor, and leaves a line its width" {
  expect flags_in(row(1000)) == []
  small = row(1000).resized(sized(120, 100), :scale)
  expect small.shapes == [Shape { ..row(500).shapes[0], points: [at(50, 40), at(50, 60)] }]
  expect flags_in(small, with_shapes: true) == ["2 mm strip in layer 1 by Line"]
  large = row(1000).resized(sized(480, 400), :scale)
  expect large.shapes == [Shape { ..row(2000).shapes[0], points: [at(200, 160), at(200, 240)] }]
  expect flags_in(large) == []
  expect row(1000).resized(sized(480, 80), :scale).shapes[0].points == [at(230, 30), at(230, 50)]
}

test "a row's spacing has to stay within its limits" {
  expect row(6000).resized(sized(480, 400), :scale) fails Obstacle.spacing("Line", 12_000)
  expect row(5000).resized(sized(480, 400), :scale).shapes[0].spacing == 10_000
  expect row(190).resized(sized(120, 100), :scale) fails Obstacle.spacing("Line", 95)
  expect row(200).resized(sized(120, 100), :scale).shapes[0].spacing == 100
}

test "a spacing that isn't in use is never in the way" {
  single = design_of([Shape { ..row(6000).shapes[0], repeats: 1 }])
  expect single.resized(sized(480, 400), :scale).shapes[0].spacing == 6000
}

type Millimetres = Int where 60 <= it <= 500

test "a change is as the slow way gives it, or is refused for a shape that's in the way" (
  seed: u32,
  size: (Millimetres, Millimetres),
  fit: Fit,
) {
  (before, panel) = (sized_tangle(seed), sized(size.0, size.1))
  (width, height) = (F64(before.panel.width), F64(before.panel.height))
  (new_width, new_height) = (F64(panel.width), F64(panel.height))
  factor = if fit is :keep { 1.0 } else { min(new_width / width, new_height / height) }
  places = before.shapes.flat_map(shape => shape.points).map(point => {
    (x, y) = (F64(point.x) - width / 2.0, F64(point.y) - height / 2.0)
    (new_width / 2.0 + x * factor, new_height / 2.0 + y * factor)
  })

  spacings =
    before.shapes.map(shape => F64(shape.spacing) * if shape.repeats > 1 { factor } else { 1.0 })
  is_possible = spacings.all(spacing => 99.5 <= spacing < 10_000.5)
    and places.all(((x, y)) => -0.1 < x < new_width + 0.1 and -0.1 < y < new_height + 0.1)
  after = before.resized(panel, fit) catch _ {
    expect not is_possible
    return
  }

  expect is_possible
  for i, point in after.shapes.flat_map(shape => shape.points) {
    expect F64(point.x).is_near(places[i].0, 0.501) and F64(point.y).is_near(places[i].1, 0.501)
  }

  for i, shape in after.shapes { expect F64(shape.spacing).is_near(spacings[i], 0.501) }
}
