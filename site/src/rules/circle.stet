// Finds the largest circle that fits inside a fold. A panel can have thousands of small pieces to
// measure, so the page runs this module as Wasm.
import ./geometry { Point, bounds, surrounds }
import ./necks { holds_circle, squared_gap }

// A circle that touches the fold, and doesn't cross it. The width is negative if it's outside.
pub data Circle { center: Point, width: Int }

// The search stops at a circle that is `enough` wide. Most folds have one whose center is among the
// first of the `guesses`.
export fn largest_circle(fold: [Point], guesses: [Point], enough: Int) -> Circle {
  require not fold.is_empty()
  claim result.width <= 0 or holds_circle(fold, result.center, result.width)

  var best = Circle { center: fold[0], width: 0 }
  for guess in guesses {
    if best.width >= enough { return best }
    circle = circle_at(fold, guess)
    if circle.width > best.width { best = circle }
  }

  // A square round the fold is quartered, and then each quarter that could have a better center.
  box = bounds(fold)
  var corners: List<Point> = [Point { x: box.left, y: box.top }]
  var side = 1 << max(box.right - box.left, box.bottom - box.top).bit_width()
  while side > 1 and best.width < enough {
    side /= 2
    half = Point { x: side / 2, y: side / 2 }
    circles = quartered(corners, side).map(corner => circle_at(fold, corner.plus(half)))
    for circle in circles {
      if circle.width > best.width { best = circle }
    }

    // No circle in a square is wider than the one at its middle by more than its diagonal.
    hopeful = circles.filter(circle => circle.width + 3 * side / 2 > best.width)
    corners = hopeful.map(circle => circle.center.minus(half))
  }

  best
}

// A square is known by its top left corner. `side` is that of the quarters.
fn quartered(corners: [Point], side: Int) -> List<Point> {
  corners.flat_map(corner => {
    List.filled_by(4, i => corner.plus(Point { x: i % 2 * side, y: i / 2 * side }))
  })
}

fn circle_at(fold: [Point], center: Point) -> Circle {
  require not fold.is_empty()
  claim result.width <= 0 or holds_circle(fold, result.center, result.width)

  var least = center.squared_distance(fold[0]), from = fold[fold.size - 1]
  for done, to in fold {
    invariant every i in 0..done { least <= squared_gap(fold[i], center) }

    least = min(least, center.squared_distance(to))

    // The nearest point of a step may be between its ends.
    (step, line) = (to.minus(from), center.minus(from))
    if 0 < step.dot(line) < step.dot(step) {
      least = min(least, step.cross(line) * step.cross(line) / step.dot(step))
    }

    from = to
  }

  width = (4 * least).isqrt()
  Circle { center, width: if surrounds(fold, center) { width } else { -width } }
}
