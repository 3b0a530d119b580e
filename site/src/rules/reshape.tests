import ./helpers { at, outline }

test "a point that's added to a crescent's inner curve stays on the inside" {
  tips_and_middles = [at(50, 100), at(100, 50), at(150, 100), at(100, 60)].list()
  crescent = Shape { ..outline(tips_and_middles, 1), is_smooth: true }
  expect with_point_toggled(crescent, at(131, 80), 100.0).points.find(at(131, 80)) == 3
}
