// What a slice through the panel shows. Places in it are distances from the start of its line.
import ./cuts { Edge }
import ./flags { Flag }
import ./geometry { Loop, Point, Segment, bounds, crossings, mm, rounded }
import ./marks { Mark }
import ./panel { Panel, most_side }
import ./pattern { Pattern, Percent, Step, edge_at, turned }

const shortest = 10 * mm

pub data Line { from: Point, to: Point }

pub fn Line.length(self) -> Int { rounded(@from.distance(@to)) }
pub fn Line.middle(self) -> Point { @from.toward(@to, 0.5) }

pub fn Line.is_usable(self, panel: Panel) -> Bool {
  @length() >= shortest and panel.has(@from) and panel.has(@to)
}

fn Line.along(self, point: Point) -> F64 {
  F64(@to.minus(@from).dot(point.minus(@from))) / @from.distance(@to)
}

fn Line.aside(self, point: Point) -> Int { @to.minus(@from).cross(point.minus(@from)) }

// Where the line crosses a segment, if it does so within about three degrees of square.
pub fn Line.square_crossing(self, segment: Segment) -> Int? {
  (heading, way) = (@to.minus(@from), segment.1.minus(segment.0))
  (first, second) = (@aside(segment.0), @aside(segment.1))
  if (first > 0) == (second > 0) or 20 * heading.dot(way).abs() > heading.cross(way).abs() {
    return none
  }

  at = rounded(@along(segment.0.toward(segment.1, F64(first) / F64(first - second))))
  if 0 <= at <= @length() { at } else { none }
}

// A level line that enters a loop halfway down its left side, through a margin round it.
pub fn line_into(points: Loop, panel: Panel, margin: Int = 0) -> Line {
  middle = bounds(points).middle()
  side = crossings(points, middle.y).min() else middle.x
  start = panel.nearest(Point {
    x: min(max(side - margin - 8 * mm, 0), panel.width - 50 * mm),
    y: middle.y,
  })

  Line { from: start, to: Point { x: start.x + 50 * mm, y: start.y } }
}

// A line that goes straight across a narrow place, from left to right.
pub fn line_across(mark: Mark, panel: Panel) -> Line {
  (middle, span) = (mark.middle(), mark.direction())
  if span.dot(span) == 0 { return line_into([middle], panel) }

  // Near the panel's edge the line is shorter, since to bend it would make the place look wider.
  line_through(middle, span, min(panel.depth_of(middle), 16 * mm), panel)
}

// A line that goes this far each way from a point, or to the panel's edge, from left to right.
pub fn line_through(middle: Point, way: Point, reach: Int, panel: Panel) -> Line {
  [ahead, behind] = [middle.plus(way), middle.minus(way)].map(next => {
    var share = F64(reach) / max(middle.distance(next), 1.0)
    for (from, to, side) in [(middle.x, next.x, panel.width), (middle.y, next.y, panel.height)] {
      if to != from {
        share = min(share, F64((if to > from { side } else { 0 }) - from) / F64(to - from))
      }
    }

    middle.toward(next, share)
  }) else never

  if ahead.x < behind.x {
    Line { from: ahead, to: behind }
  } else {
    Line { from: behind, to: ahead }
  }
}

// Where a layer's cloth stops, and how much of it is turned under there. Tracing may have
// moved the place by up to `blur`.
pub data End { at: Int, hem: Int = 0, is_sewn: Bool = false, blur: Int = 0 }

// An unbroken run of one layer. Its ends may be beyond those of the line.
pub data Piece { start: End, end: End }

pub fn Piece.has_clashing_hems(self) -> Bool { @start.hem + @end.hem > @end.at - @start.at + 5 }

pub fn pieces(pattern: Pattern, layer: Size, time: Int, line: Line) -> List<Piece> {
  // The whole panel is within this distance, so these two ends are always out of sight.
  var ends: List<End> = [End { at: -2 * most_side }, End { at: 2 * most_side }]
  for position, cut in pattern.cuts {
    if cut.layer != layer { continue }
    turn = turned(position, time) else continue
    sewn = Step { cut: position, act: :sew }.done_by(time)
    for edge in cut.edges { ends += ends_on(edge, turn, sewn, line) }
  }

  ends.sort_by(end => end.at)
  all = List.filled_by(ends.size / 2, i => Piece { start: ends[2 * i], end: ends[2 * i + 1] })
  all.filter(piece => piece.end.at > 0 and piece.start.at < line.length())
}

// Nothing that happens during a step changes the section of any layer but its own.
pub proof fn a_step_changes_only_its_row(
  pattern: Pattern,
  number: Size,
  part: Percent,
  layer: Size,
  line: Line,
) {
  require number < pattern.cuts.size * 3 and pattern.cuts[number / 3].layer != layer
  claim if pieces(pattern, layer, number * 100, line) returns before {
    if pieces(pattern, layer, number * 100 + part, line) returns after { after == before }
  }
}

fn ends_on(edge: Edge, turn: Percent, sewn: Percent, line: Line) -> List<End> {
  points = edge_at(edge, turn)
  var ends = List<End>()
  for i, from in points {
    next = (i + 1) % points.size
    to = points[next]
    (first, second) = (line.aside(from), line.aside(to))
    if (first > 0) == (second > 0) { continue }

    // The very point of a corner has no hem, but the edge beside it has.
    hem = max(edge.cutting_line[i].distance(from), edge.cutting_line[next].distance(to))

    // A hem looks longer where the line meets it at a slant, up to a limit at a glancing one.
    squareness = F64((first - second).abs()) / (from.distance(to) * line.from.distance(line.to))
    ends.push(End {
      at: rounded(line.along(from.toward(to, F64(first) / F64(first - second)))),
      hem: rounded(hem / max(squareness, 0.4)),
      is_sewn: i * 100 < points.size * sewn,
      blur: rounded(3.0 / squareness),
    })
  }

  ends
}

// The places where a cut that hasn't been made yet will cross the line.
pub fn cutting_places(edges: [Edge], line: Line) -> List<Int> {
  edges.flat_map(edge => places_on(edge, line)).filter(at => 0 <= at <= line.length()).sorted()
}

// In a small hole the cutting line shrinks to a prick, which counts if it's within a hair.
fn places_on(edge: Edge, line: Line) -> List<Int> {
  ends = ends_on(edge, 0, 0, line)
  if not ends.is_empty() { return ends.map(end => end.at) }
  nearest = edge.cutting_line.min_by(point => line.aside(point).abs()) else return []
  if line.aside(nearest).abs() <= 10 * line.length() { [rounded(line.along(nearest))] } else { [] }
}

// The ends that a cut leaves on the line, once it's folded.
pub fn folded_ends(edges: [Edge], line: Line) -> List<End> {
  edges.flat_map(edge => ends_on(edge, 100, 0, line)).filter(end => 0 <= end.at <= line.length())
}

// A stretch of the line along which one layer shows.
pub data Band { from: Int, to: Int, layer: Size }

// What is seen from above, given each layer's pieces from the top down.
pub fn bands(traced: [List<Piece>], length: Int) -> List<Band> {
  layers = lined_up(traced)
  var stops = layers.flatten().flat_map(piece => [piece.start.at, piece.end.at])
  stops = ([0, length] + stops.filter(at => 0 < at < length)).sorted()
  stops.dedup()

  var found = List<Band>()
  for i in 1..stops.size {
    (from, to) = (stops[i - 1], stops[i])
    layer = layers.find_where(
      each => each.any(piece => piece.start.at <= from and to <= piece.end.at)
    ) else continue
    if edit found.last() is some(band) and band.layer == layer {
      band.to = to
    } else {
      found.push(Band { from, to, layer })
    }
  }

  found
}

// Layers that are cut along one line are each traced afresh, and may differ by a hair. That's no
// band.
fn lined_up(layers: [List<Piece>]) -> List<List<Piece>> {
  var done = List<List<Piece>>()
  for layer in layers {
    above = done.flatten()
    (starts, ends) = (above.map(piece => piece.start), above.map(piece => piece.end))
    done.push(layer.map(piece => Piece {
      start: piece.start.among(starts),
      end: piece.end.among(ends),
    }))
  }

  done
}

// The one of these that can't be told from this end, or else this end.
fn End.among(self, others: [End]) -> End {
  others.first_where(other => (other.at - @at).abs() <= min(other.blur, @blur)) else self
}

// A narrow place that the line passes through.
pub data Squeeze { at: Int, width: Size }

pub fn squeezes(flags: [Flag], layer: Size, line: Line) -> List<Squeeze> {
  var crossed = List<Mark>()
  for flag in flags {
    if flag.cause.layer != layer { continue }
    crossed += flag.marks.filter(mark => line.goes_across(mark))
  }

  // Several marks cross each place, and the narrowest stands for them all.
  var found = List<Squeeze>()
  for mark in crossed.sorted_by(each => each.width()) {
    at = rounded(line.along(mark.middle()))
    if found.all(other => (other.at - at).abs() > mark.width() + mm) {
      found.push(Squeeze { at, width: mark.width() })
    }
  }

  found
}

// A line that runs along a narrow strip doesn't show its width. A circle is as wide every way.
pub fn Line.goes_across(self, mark: Mark) -> Bool {
  (heading, direction) = (@to.minus(@from), mark.direction())
  mark.middle().distance_to_segment(@from, @to) < 40.0
    and (mark is :circle(_) or heading.dot(direction).abs() >= heading.cross(direction).abs())
}
