import random
import ./helpers { at, outline, stroke }
import ./panel { usual_panel }

test "a point that's added to a crescent's inner curve stays on the inside" {
  tips_and_middles = [at(50, 100), at(100, 50), at(150, 100), at(100, 60)].list()
  crescent = Shape { ..outline(tips_and_middles, 1), is_smooth: true }
  expect with_point_toggled(crescent, at(131, 80), 100.0, usual_panel).points.find(at(131, 80)) == 3
}

test "a point is added between the two that the line was passing" (
  seed: u32,
  is_closed: Bool,
  is_smooth: Bool,
) {
  var rng = random.new(seed)
  points = List.filled_by(
    3 + rng.below(4),
    _ => at(60.0 * (1.0 + rng.float()), 50.0 * (1.0 + rng.float())),
  )
  shape = Shape { ..if is_closed { outline(points, 1) } else { stroke(points, 3, 1) }, is_smooth }
  pieces = shape.segments(shape.line())
  var passed = 0
  for (from, to) in pieces {
    if points.get(passed) == from { passed += 1 }
    place = from.toward(to, 0.5)

    // Where two pieces meet or cross, she could mean either.
    if pieces.count(((start, end)) => place.distance_to_segment(start, end) <= 5.0) > 1 { continue }
    if point_near(points, place, 5.0) is not none { continue }
    expect with_point_toggled(shape, place, 5.0, usual_panel).points
      == points[..passed].list() + [place] + points[passed..].list()
  }
}
