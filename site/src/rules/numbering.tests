import random
import ./design { Design }
import ./geometry { Bounds }
import ./helpers { at, box, design_of, sized, stroke }
import ./marks { Mark }
import ./pattern { Pattern }
import ./samples { Sample }
import ./sheets { join_marks }
import ./tangles { tangle }

fn labels_of(pattern: Pattern, layer: Int) -> List<Label> {
  labels_for(pattern.panel, layer, pattern.cuts_in(layer), pattern.flags)
}

// Points all along a line, ten to each step.
fn along(line: [Point]) -> List<Point> {
  List.filled_by(
    10 * line.size,
    i => line[i / 10].toward(line[(i / 10 + 1) % line.size], F64(i % 10) / 10.0),
  )
}

fn along_mark(mark: Mark) -> List<Point> {
  match mark {
    :line(line) => along([line.from.at, line.to.at])
    :circle(circle) => List.filled_by(48, n => {
      (angle, radius) = (F64(n), F64(circle.width) / 2.0)
      circle.center.plus(Point {
        x: rounded(radius * angle.cos()),
        y: rounded(radius * angle.sin()),
      })
    })
  }
}

// Each subject in a layer, with the points that are drawn for it.
fn drawn(pattern: Pattern, layer: Int) -> List<(Subject, List<Point>)> {
  var found = List<(Subject, List<Point>)>()
  for i, cut in pattern.cuts.filter(each => each.layer == layer) {
    found.push(
      (:cut(i + 1), cut.edges.flat_map(edge => along(edge.fold) + along(edge.cutting_line)))
    )
  }

  for i, flag in pattern.flags {
    if flag.cause.layer != layer { continue }
    found.push((:flag(i + 1), flag.marks.flat_map(along_mark)))
  }

  found
}

// What's wrong with the numbers on a design's sheets.
fn faults(design: Design) -> List<Text> {
  pattern = Pattern(design)
  var found = List<Text>()
  for layer in 0..design.base() {
    labels = labels_of(pattern, layer)
    boxes = labels.map(label => label.box())
      + join_marks(design.panel).map(mark => geometry.bounds([mark]).grown(230))
    if boxes.any(one => boxes.count(other => other.overlaps(one)) > 1) { found.push("overlap") }
    for (subject, points) in drawn(pattern, layer) {
      own = labels.filter(label => label.subject == subject)
      if own.any(label => points.all(point => point.distance(label.target) > 400.0)) {
        found.push("misplaced")
      }

      for part in parts(design.panel) {
        sheet = part.box()
        shown = own.filter(label => sheet.overlaps(label.box()))
        if shown.any(label => not sheet.holds(label.box())) { found.push("cut off") }
        if shown.is_empty() and points.any(point => sheet.grown(10).has(point)) {
          found.push("missing")
        }

        if not shown.is_empty() and not points.any(point => sheet.grown(400).has(point)) {
          found.push("stray")
        }
      }
    }
  }

  found
}

test "a tangle that lies over the joins has all its numbers, whole and clear of each other" (
  seed: u32,
) {
  set_time_limit(240s)
  var rng = random.new(seed)
  (design, panel) = (tangle(seed), if rng.chance(0.5) { sized(241, 161) } else { sized(400, 330) })
  corner = geometry.bounds(design.shapes[0].points).middle()
  offset = Point { x: 22_000 + rng.below(3000), y: 14_000 + rng.below(3000) }.minus(corner)
  shapes = design.shapes.map(shape => shape.moved(offset, panel))
  expect faults(design_of(shapes, allowance: design.allowance, panel: panel)) == []
}

test "each sample has all its numbers, whole and clear, and one for each opening" {
  set_time_limit(120s)
  design = each(Sample.all).design()
  expect faults(design) == []
  pattern = Pattern(design)
  for layer in 0..design.base() {
    targets = labels_of(pattern, layer).map(label => label.target)
    edges = pattern.cuts.filter(cut => cut.layer == layer).flat_map(cut => cut.edges)
    expect edges.all(edge => edge.is_island or targets.any(target => edge.fold.has(target)))
  }
}

test "a sheet that takes in only the tips of many close slits has all its numbers, whole and clear" {
  set_time_limit(120s)
  slits = List.filled_by(
    60,
    i => stroke([at(200, 10.0 + 2.0 * F64(i)), at(231, 10.0 + 2.0 * F64(i))], 1, 1),
  )
  expect faults(design_of(slits, panel: sized(241, 160))) == []
}

test "a sheet in the middle of an opening has no number, unless an island is on it" {
  ground = box(20, 20, 480, 480, 1)
  middle = Part { row: 1, column: 1 }
  for (shapes, count) in [([ground].list(), 0), ([ground, box(300, 200, 320, 220, 0)].list(), 1)] {
    design = design_of(shapes, panel: sized(500, 500))
    expect labels_of(Pattern(design), 0).count(label => middle.box().overlaps(label.box())) == count
    expect faults(design) == []
  }
}

test "a number that's added for a sheet doesn't sit against another cut's line" {
  shapes = [box(215, 100, 232, 120, 1), box(234, 90, 260, 130, 1)]
  labels = labels_of(Pattern(design_of(shapes, panel: sized(400, 330))), 0)
  second = Part { row: 0, column: 1 }.box()
  [label] = labels.filter(each => each.subject == :cut(1) and second.holds(each.box())) else never
  expect label.at.distance(label.target) > 500.0 or label.at.x < 23_200
}
