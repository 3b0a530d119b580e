// Where the cross section goes, when she hasn't placed it herself. Likely lines are tried in turn,
// and each is judged by what it would show.
import ./cuts { Cut }
import ./design { Design }
import ./flags { worst_spot }
import ./geometry { Loop, Point, Segment, bounds, crossings, mm, rounded }
import ./marks { Mark }
import ./panel { Panel }
import ./pattern { Pattern }
import ./section { Line, cutting_places, folded_ends }
import ./shape { Shape }
import ./slit { Slit, slit_of }

// A line goes this far each way from its middle, or less if it's for a close look at a narrow
// place.
const usual_reach = 25 * mm
const close_reach = 16 * mm

// A line begins this far before the edge that it's to show.
const lead_in = 8 * mm

pub fn line_for_shape(pattern: Pattern, shape: Shape) -> Line {
  panel = pattern.panel
  for flag in pattern.flags {
    if flag.shape_ids().has(shape.id) { return line_across(flag.spot(), panel) }
  }

  level = line_into(shape.line(), panel, margin: shape.reach())
  slit = slit_of(shape, panel) else return level
  cuts = pattern.cuts.filter(cut => cut.follows(shape.id))
  best([level] + lines_over(slit, shape.id, cuts, panel), cuts, slit)
}

pub fn line_for_cut(design: Design, pattern: Pattern, position: Int) -> Line {
  panel = pattern.panel
  cut = pattern.cuts.get(position) else return line_into([panel.middle()], panel)
  likely = if worst_spot(cut.marks) is some(worst) {
    line_at_flag(worst, cut, panel)
  } else {
    shape = design.shape(cut.shape) else panic("a cut is named for a shape of its design")
    line_for_layers(shape, cut, pattern)
  }

  if shows(likely, cut) { return likely }
  square = scattered(cut.points)
    .map(point => line_through(point.at, point.toward_cloth(), usual_reach, panel))
  square.first_where(line => shows(line, cut)) else likely
}

// Across the cut's worst narrow place, or failing that another of them. In a small hole, such a
// line can pass beside the scissors. It's then moved over a little to meet them, or else turned.
fn line_at_flag(worst: Mark, cut: Cut, panel: Panel) -> Line {
  for mark in [worst] + scattered(cut.marks) {
    across = line_across(mark, panel)
    if shows(across, cut) { return across }
    way = across.to.minus(across.from)
    moved = line_through(scissors_near(mark, cut), way, across.length() / 2, panel)
    if moved.goes_across(mark) and shows(moved, cut) { return moved }
  }

  turned = line_through(
    worst.middle(),
    scissors_near(worst, cut).minus(worst.middle()),
    usual_reach,
    panel,
  )
  if shows(turned, cut) { turned } else { line_across(worst, panel) }
}

fn scissors_near(mark: Mark, cut: Cut) -> Point {
  middle = mark.middle()
  points = cut.edges.flat_map(edge => edge.cutting_line)
  points.min_by(point => point.squared_distance(middle)) else panic("a cut has an edge")
}

// Across all of a shape's cuts if it can be, so that the layers are seen to open there in turn.
fn line_for_layers(shape: Shape, in_hand: Cut, pattern: Pattern) -> Line {
  cuts = pattern.cuts.filter(cut => cut.shape == shape.id)
  slit = slit_of(shape, pattern.panel)
  var lines = cuts.map(cut => line_into(cut.edges[0].fold, pattern.panel))
  lines.dedup()
  if slit is some(straight) { lines += lines_over(straight, shape.id, cuts, pattern.panel) }
  others = cuts.filter(cut => cut.layer != in_hand.layer and cut.marks.is_empty())
  best(lines, [in_hand] + others, slit)
}

// Lines that are square to a slit, at its middle and then wherever else it has an edge.
fn lines_over(slit: Slit, shape: Int, cuts: [Cut], panel: Panel) -> List<Line> {
  var lines = List<Line>()
  points = cuts.flat_map(cut => cut.points.filter(point => point.shape == shape))
  for point in scattered(points) {
    (from, to) = slit.axes.min_by(((from, to)) => point.at.distance_to_segment(from, to)) else never
    along = to.minus(from)
    for share in [0.5, F64(along.dot(point.at.minus(from))) / F64(along.dot(along))] {
      middle = panel.nearest(from.toward(to, share))
      lines.push_unique(
        line_through(middle, along.turned(), max(slit.reach + lead_in, usual_reach), panel)
      )
    }
  }

  lines.filter(line => line.is_usable(panel))
}

// A level line that enters a loop halfway down its left side, through a margin round it.
fn line_into(points: Loop, panel: Panel, margin: Int = 0) -> Line {
  middle = bounds(points).middle()
  side = crossings(points, middle.y).min() else middle.x
  start = panel.nearest(Point {
    x: min(max(side - margin - lead_in, 0), panel.width - 2 * usual_reach),
    y: middle.y,
  })

  Line { from: start, to: Point { x: start.x + 2 * usual_reach, y: start.y } }
}

// A line that goes straight across a narrow place, from left to right.
pub fn line_across(mark: Mark, panel: Panel) -> Line {
  (middle, span) = (mark.middle(), mark.direction())
  if span.dot(span) == 0 { return line_into([middle], panel) }

  // Near the panel's edge the line is shorter, since to bend it would make the place look wider.
  line_through(middle, span, min(panel.depth_of(middle), close_reach), panel)
}

// A line that goes this far each way from a point, or to the panel's edge, from left to right.
fn line_through(middle: Point, way: Point, reach: Int, panel: Panel) -> Line {
  [ahead, behind] = [middle.plus(way), middle.minus(way)].map(next => {
    var share = F64(reach) / max(middle.distance(next), 1.0)
    for (from, to, side) in [(middle.x, next.x, panel.width), (middle.y, next.y, panel.height)] {
      if to != from {
        share = min(share, F64((if to > from { side } else { 0 }) - from) / F64(to - from))
      }
    }

    middle.toward(next, share)
  }) else never

  if ahead.x < behind.x {
    Line { from: ahead, to: behind }
  } else {
    Line { from: behind, to: ahead }
  }
}

const most_tries = 16

// A few from all through a list, from its first. The golden ratio keeps them from falling at the
// same place in each copy of a shape.
fn scattered<T: Copy>(items: [T]) -> List<T> {
  List.filled_by(min(items.size, most_tries), i => items[i * 618 % 1000 * items.size / 1000])
}

// The first line that shows the cuts best, where each cut matters more than all those after it.
fn best(lines: [Line], cuts: [Cut], slit: Slit?) -> Line {
  var found = lines[0], most = List<Int>()
  for line in lines {
    sights = cuts.map(cut => sight(line, cut, slit))
    if sights.all(each => each is :full) { return line }
    ranks = sights.map(each => Int(each))
    if ranks > most { (found, most) = (line, ranks) }
  }

  found
}

// How well a line shows a cut, from the worst. A slit has to be crossed from side to side.
type Sight = missed | aslant | one_sided | full

// A traced fold may be this much farther from a slit's middle than its reach.
const fold_slack = mm / 10

fn sight(line: Line, cut: Cut, slit: Slit?) -> Sight {
  if not shows(line, cut) { return :missed }
  Slit { axes, reach } = slit else return :full
  middles = axes.filter_map(axis => square_crossing(line, axis))
  if middles.is_empty() { return :aslant }

  ends = folded_ends(cut.edges, line)
  has_both_sides = middles.any(middle => {
    [-1, 1].all(side => ends.any(end => 0 < side * (end.at - middle) <= reach + fold_slack))
  })

  if has_both_sides { :full } else { :one_sided }
}

// A line is square to another if it leans by no more than one in this many, or about three degrees.
const square_slope = 20

// Where a line crosses a segment, if it does so squarely.
fn square_crossing(line: Line, segment: Segment) -> Int? {
  (heading, way) = (line.to.minus(line.from), segment.1.minus(segment.0))
  (first, second) = (line.aside(segment.0), line.aside(segment.1))
  if (first > 0) == (second > 0)
      or square_slope * heading.dot(way).abs() > heading.cross(way).abs() {
    return none
  }

  at = rounded(line.along(segment.0.toward(segment.1, F64(first) / F64(first - second))))
  if 0 <= at <= line.length() { at } else { none }
}

// Whether a line would show a cut's scissors mark, and then a hem to stitch.
fn shows(line: Line, cut: Cut) -> Bool {
  folded_ends(cut.edges, line).any(end => end.hem > 0)
    and not cutting_places(cut.edges, line).is_empty()
}
