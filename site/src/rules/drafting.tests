import ./dye { Dye }
import ./helpers { at }
import ./pattern { Pattern }

test "a new shape is cut, and can be hemmed, whatever the stack and the allowance" {
  for kind in Kind.all {
    for (layers, allowance) in [(2, 100), (3, 400), (5, 150)] {
      var design = Design("Test", Dye.all[..layers], allowance: allowance)
      design.add(
        new_shape(design, kind, [at(50, 50), at(90, 55), at(70, 90)][..kind.least_points])
          else never
      )
      pattern = Pattern(design)
      expect pattern.cuts.size == min(layers - 1, 2) and pattern.flags.is_empty()
    }
  }
}

test "a long scribble is thinned to what a shape can hold" {
  scribble = List.filled_by(900, i => Point { x: i * 25, y: i % 2 * (100 + i) })
  expect 2 <= thinned(scribble, :line).size <= most_points
}
