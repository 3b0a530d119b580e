import ./helpers { at }

expect in_mm(300) == "3 mm" and in_mm(246) == "2.5 mm" and in_mm(4) == "0 mm"

test "a distance is to the nearest part of a segment, which may be an end" {
  expect at(5, 4).distance_to_segment(at(0, 0), at(10, 0)) == 400.0
  expect at(13, 4).distance_to_segment(at(0, 0), at(10, 0)) == 500.0
  expect at(3, 4).distance_to_segment(at(0, 0), at(0, 0)) == 500.0
}

test "a point that is level with a corner is still inside or outside" {
  diamond = [at(10, 0), at(20, 10), at(10, 20), at(0, 10)]
  expect surrounds(diamond, at(10, 10))
  expect not surrounds(diamond, at(25, 10)) and not surrounds(diamond, at(15, 0))
}
