import random
import ./helpers { at, bands_along, box, by_shape, design_of, outline, sized, stroke, tenths }
import ./panel { usual_panel }
import ./samples { Sample }
import ./section { End, pieces, squeezes }
import ./shape { Channel, Mirror }
import ./tangles

// The ends of a layer's cloth that are in sight and have a hem, after this many steps.
fn hems(pattern: Pattern, layer: Size, steps: Int, line: Line) -> List<End> {
  pieces(pattern, layer, steps * 100, line)
    .flat_map(piece => [piece.start, piece.end])
    .filter(end => 0 <= end.at <= line.length() and end.hem > 0)
}

// Whether there's a scissors mark before the cut, then a new hem, and then a new stitch.
fn is_seen(pattern: Pattern, position: Size, line: Line) -> Bool {
  cut = pattern.cuts[position]
  [before, folded, sewn] =
    [0, 2, 3].map(step => hems(pattern, cut.layer, 3 * position + step, line)) else never
  not cutting_places(cut.edges, line).is_empty()
    and folded.size > before.size
    and sewn.count(end => end.is_sewn) > folded.count(end => end.is_sewn)
}

fn expect_every_cut_seen(design: Design) {
  pattern = Pattern(design)
  for position, cut in pattern.cuts {
    line = line_for_cut(design, pattern, position)
    expect line.is_usable(design.panel) and is_seen(pattern, position, line)
    expect cut.marks.is_empty()
      or cut.marks.any(mark => mark.middle().distance_to_segment(line.from, line.to) < 40.0)
  }
}

test "every cut of every sample is seen to be cut, folded and sewn" {
  set_time_limit(120s)
  design = Sample.all[each(0..5)].design()
  expect_every_cut_seen(if each(false, true) { by_shape(design) } else { design })
}

test "any cut is seen to be cut, folded and sewn, and a flagged one at its narrow place" (
  seed: u32,
) {
  set_time_limit(180s)
  design = tangles.sized_tangle(seed)
  expect_every_cut_seen(if seed % 2 == 0 { by_shape(design) } else { design })
  expect_every_cut_seen(tangles.scrap(seed))
}

test "a dot has a scissors mark, though its cutting line is only a prick" {
  for width in 100..=320 by 10 {
    design = design_of([stroke([at(60.13, 80.27)], F64(width) / 100.0, 1)])
    expect_every_cut_seen(design)
    pattern = Pattern(design)
    expect squeezes(pattern.flags, 0, line_for_cut(design, pattern, 0)).size
      == if width < 300 { 1 } else { 0 }
  }
}

test "a hem shows where the section goes from tip to tip" {
  diamond = outline([at(40, 80), at(60, 70), at(80, 80), at(60, 90)], 2)
  expect_every_cut_seen(design_of([Shape { ..diamond, repeats: each(1, 2), spacing: 4200 }]))
}

test "the line across a narrow place is square to it" {
  pattern = Pattern(design_of([box(20, 20, 40, 40, 1), box(20, 42, 40, 60, 1)]))
  line = line_across(pattern.flags[0].spot(), usual_panel)
  expect line.from.x == line.to.x and tenths(line.middle().y) == 410 and line.is_usable(usual_panel)
  expect 2800 < line.from.x < 3200
}

test "the line into a shape stays on the smallest panel" {
  expect line_into(box(45, 45, 60, 60, 1).points, sized(60, 60))
    == Line { from: at(10, 52.5), to: at(60, 52.5) }
}

test "a level line into a shape's first cut is kept, if it shows each of its layers" (seed: u32) {
  set_time_limit(180s)
  design = tangles.tangle(seed)
  pattern = Pattern(design)
  for shape in design.shapes {
    first = pattern.cuts.first_where(cut => cut.shape == shape.id) else continue
    level = line_into(first.edges[0].fold, design.panel)
    unflagged = List<Size>.filled_by(pattern.cuts.size, i => i).filter(i => {
      pattern.cuts[i].shape == shape.id and pattern.cuts[i].marks.is_empty()
    })

    if slit_of(shape, design.panel) is none and unflagged.all(i => is_seen(pattern, i, level)) {
      expect unflagged.all(i => line_for_cut(design, pattern, i) == level)
    }
  }
}

// The widths of the colors that lie wholly between A and B, on the finished face.
fn widths(pattern: Pattern, line: Line) -> List<Int> {
  found = bands_along(line, pattern, pattern.end())
  found[1..max(found.size - 1, 1)].map(band => band.to - band.from)
}

test "any straight slit is crossed from side to side, by one line for all its layers" (seed: u32) {
  set_time_limit(180s)
  var rng = random.new(seed)
  angle = F64(if rng.chance(0.3) { 45 * rng.below(8) } else { rng.below(360) }).to_radians()
  (width, middle) = (320 + rng.below(1 + rng.below(900)), at(60, 80))
  channels =
    List.filled_by(rng.below(3), i => Channel { width: 320 + rng.below(1000), shows: 2 - i })
  is_line = rng.chance(0.7)
  length = if is_line { 100 + rng.below(1 + rng.below(3000)) } else { 5 * width + 50 }
  corners = [(-1, -1), (1, -1), (1, 1), (-1, 1)].map(((along, aside)) => {
    (x, y) = (F64(along * length) / 2.0, if is_line { 0.0 } else { F64(aside * width) / 2.0 })
    middle.plus(Point {
      x: rounded(x * angle.cos() - y * angle.sin()),
      y: rounded(x * angle.sin() + y * angle.cos()),
    })
  })

  plain = if is_line {
    stroke(corners[..2].list(), F64(width) / F64(mm), 3)
  } else {
    outline(corners.list(), 3)
  }

  design =
    design_of([Shape { ..plain, channels, mirror: Mirror.all[rng.below(2)] }], allowance: 100)
  pattern = Pattern(design)
  lines = List.filled_by(3, position => line_for_cut(design, pattern, position))
  expect lines.all(line => line == lines[0])
  expected = channels.reversed().map(each => Int(each.width))
    + [width]
    + channels.map(each => Int(each.width))
  for line in [lines[0], line_for_shape(pattern, design.shapes[0])] {
    found = widths(pattern, line)
    expect found.size == expected.size
      and found.size.all_below(i => (found[i] - expected[i]).abs() <= 20)
  }
}

test "a slit is crossed where it's itself, though its middle is covered or off the panel" {
  (slit, other) = each(
    (stroke([at(60, 80), at(180, 80)], 3, 1), stroke([at(120, 80)], 30, 0)),
    (stroke([at(60, 80), at(180, 80)], 3, 1), box(110, 80, 130, 130, 1)),
    (Shape { ..stroke([at(20, 2), at(220, 14)], 3, 1), mirror: :down }, box(60, 60, 70, 70, 0)),
    (
      Shape { ..stroke([at(60, 80), at(120, 81), at(180, 80)], 3, 1), is_smooth: true },
      box(20, 20, 30, 30, 0),
    ),
  )

  design = design_of([slit, other])
  pattern = Pattern(design)
  line = line_for_layers(design.shapes[0], pattern.cuts[0], pattern)
  expect widths(pattern, line).map(width => (width + 5) / 10) == [30]
}
