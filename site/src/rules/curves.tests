import ./helpers { at }

test "a smooth line passes through her points, and bulges between them" {
  square = [at(0, 0), at(16, 0), at(16, 16), at(0, 16)]
  curve = smoothed(square, true)
  expect square.all(corner => curve.has(corner)) and curve.has(at(8, -2))
  expect smoothed(square, false).last() == at(0, 16)
}

test "simplifying drops the points along a side, and keeps the corners" {
  line = [at(0, 0), at(5, 0.1), at(10, 0), at(10, 5), at(10, 10)]
  expect simplified(line, 20.0) == [at(0, 0), at(10, 0), at(10, 10)]
}

test "a simplified line stays near every point of the original" (places: List<(u8, u8)>) {
  line = places.map(((x, y)) => Point { x, y })
  kept = simplified(line, 10.0)
  if line.size < 2 { return }

  expect line.all(point => (kept.size - 1).any_below(i => {
    point.distance_to_segment(kept[i], kept[i + 1]) <= 10.0
  }))
}

test "a short side between two long ones doesn't double back" {
  curve = smoothed([at(0, 0), at(60, 0), at(62, 0), at(120, 0)], false)
  expect curve.is_sorted_by(point => point.x)
}

test "an evened loop starts at its highest corner, and has even steps between its corners" {
  points = [at(0, 1), at(0.1, 1), at(1.9, 1), at(2, 1), at(2, 0), at(1, 0.5)]
  expect evened(points, 1.5, 100.0) == [at(2, 0), at(1, 0.5), at(0, 1), at(1, 1), at(2, 1)]
}
