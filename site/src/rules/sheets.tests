import ./helpers { at, sized }

test "a guide takes the fewest sheets that cover it" {
  sizes = [
    (60, 60), (240, 160), (241, 160), (240, 161), (470, 310), (400, 330), (471, 311), (500, 500),
  ]
  expect sizes.map(((width, height)) => parts(sized(width, height)).size)
    == [1, 1, 2, 2, 4, 6, 9, 12]
}

test "the parts begin at the top left, and come row by row" {
  corners = parts(sized(500, 500)).map(part => Point { x: part.box().left, y: part.box().top })
  expect corners == [0.0, 150.0, 300.0, 450.0].flat_map(y => [at(0, y), at(230, y), at(460, y)])
}

fn square_at(mark: Point) -> Bounds { bounds([mark]).grown(join_mark_side / 2) }

test "at every size, each overlap has two whole marks on the panel, and no mark is cut or covered" {
  set_time_limit(120s)
  for width in 60..=500 {
    for height in [60, 160, 161, 164, 165, 310, 311, 330, 460, 461, 464, 465, 500, 560 - width] {
      panel = sized(width, height)
      (boxes, marks) = (parts(panel).map(part => part.box()), join_marks(panel).map(square_at))
      whole = Bounds { left: 0, top: 0, right: panel.width, bottom: panel.height }
      expect marks.is_empty() == (boxes.size == 1)
      for mark in marks {
        expect whole.holds(mark) and boxes.all(box => box.holds(mark) or not box.overlaps(mark))
        expect marks.count(other => other.overlaps(mark)) == 1
      }

      for one in boxes {
        for other in boxes {
          if one == other or not one.overlaps(other) { continue }
          expect marks.count(mark => one.holds(mark) and other.holds(mark)) >= 2
        }
      }
    }
  }
}
