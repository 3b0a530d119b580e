import ./cloth { topmost }
import ./helpers { at, bands_along, box, channel, design_of, sized, small_triangle, stroke, tenths }
import ./panel { usual_panel }

fn level(from: F64, to: F64, y: F64) -> Line { Line { from: at(from, y), to: at(to, y) } }

// Each end that's in sight, with its hem, in tenths of a millimetre.
fn ends(pattern: Pattern, layer: Size, time: Int, line: Line) -> List<(Int, Int, Bool)> {
  all = pieces(pattern, layer, time, line).flat_map(piece => [piece.start, piece.end])
  all
    .filter(end => 0 <= end.at <= line.length())
    .map(end => (tenths(end.at), tenths(end.hem), end.is_sewn))
}

test "an edge draws back by as much as its hem grows" {
  pattern = Pattern(design_of([box(50, 50, 80, 80, 1)], allowance: 200))
  line = level(40, 70, 65.2)
  expect [0, 100, 150, 200, 300].map(time => ends(pattern, 0, time, line))
    == [[], [(120, 0, false)], [(110, 10, false)], [(100, 20, false)], [(100, 20, true)]]
  expect ends(pattern, 1, 300, line) == []
  expect cutting_places(pattern.cuts[0].edges, line).map(tenths) == [120]
}

test "the hems clash under a narrow strip, and just meet under one of two allowances" {
  pattern =
    Pattern(design_of([box(20, 20, 40, 40, 1), box(42, 20, 60, 40, 1), box(63, 20, 80, 40, 1)]))
  line = level(30, 70, 30.2)
  expect pieces(pattern, 0, pattern.end(), line).map(piece => piece.has_clashing_hems())
    == [true, false]
  expect squeezes(pattern.flags, 0, line).map(each => (tenths(each.at), tenths(each.width)))
    == [(110, 20)]
  expect squeezes(pattern.flags, 1, line) == []
}

test "a small hole's circle shows in a section that goes through it any way" {
  flags = Pattern(design_of([small_triangle(1)])).flags
  line = each(level(32.4, 52.4, 48.8), Line { from: at(42.4, 38.8), to: at(42.4, 58.8) })
  expect squeezes(flags, 0, line).map(each => (tenths(each.at), tenths(each.width))) == [(100, 24)]
  expect squeezes(flags, 0, level(32.4, 52.4, 47.5)) == []
}

type Near = Int where 3000 <= it <= 11_000
type Time = Int where 0 <= it <= 1800

test "at any time and angle, the section shows the colors that the face does" (
  from: (Near, Near),
  to: (Near, Near),
  time: Time,
) {
  set_time_limit(120s)
  line = Line { from: Point { x: from.0, y: from.1 }, to: Point { x: to.0, y: to.1 } }
  if not line.is_usable(usual_panel) { return }
  pattern = Pattern(design_of([
    stroke([at(65, 65)], 20, 3, channels: [channel(6, 0), channel(7, 2), channel(5, 1)]),
    stroke([at(40, 95), at(100, 70)], 9, 1, channels: [channel(5, 3)]),
  ]))

  stack = pattern.stack(time)
  found = bands_along(line, pattern, time)
  expect found.sum(band => band.to - band.from) == line.length()
  for band in found {
    point = line.from.toward(line.to, F64(band.from + band.to) / F64(2 * line.length()))

    // A line that grazes an edge is within rounding of both cloths.
    around = [(0, 0), (2, 0), (-2, 0), (0, 2), (0, -2)].map(
      ((x, y)) => topmost(stack, point.plus(Point { x, y }))
    )
    expect around.has(band.layer) or band.to - band.from <= 4
  }
}

test "an edge that two layers share has no band of the lower one along it" {
  pattern = Pattern(design_of([
    stroke([at(65, 65)], 20, 3, channels: [channel(6, 0), channel(7, 2), channel(5, 1)]),
    stroke([at(40, 95), at(100, 70)], 9, 1, channels: [channel(5, 3)]),
  ]))

  line = Line { from: at(57.42, 98.9), to: at(107.57, 74.05) }
  found = bands_along(line, pattern, 500)
  expect found.map(band => band.layer) == [0, 2]
}

test "a section can run from corner to corner of the largest panel" {
  pattern = Pattern(design_of([box(470, 470, 480, 480, 1)], panel: sized(500, 500)))
  line = Line { from: at(0, 1), to: at(499, 500) }
  found = bands_along(line, pattern, 300)
  expect found.map(band => (band.layer, tenths(band.to))) == [(0, 6647), (1, 6774), (0, 7057)]
}
