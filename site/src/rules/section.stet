// What a slice through the panel shows. Places in it are distances from the start of its line.
import ./cuts { Edge }
import ./flags { Flag }
import ./geometry { Point, mm, rounded }
import ./marks { Mark }
import ./panel { Panel, most_side }
import ./pattern { Pattern, Percent, Step, edge_at, turned }

const shortest = 10 * mm

pub data Line { from: Point, to: Point }

pub fn Line.length(self) -> Int { rounded(@from.distance(@to)) }
pub fn Line.middle(self) -> Point { @from.toward(@to, 0.5) }

pub fn Line.is_usable(self, panel: Panel) -> Bool {
  @length() >= shortest and panel.has(@from) and panel.has(@to)
}

// How far along the line a point is, from its start.
pub fn Line.along(self, point: Point) -> F64 {
  F64(@to.minus(@from).dot(point.minus(@from))) / @from.distance(@to)
}

// How far a point is to the right of the line, times the line's length.
pub fn Line.aside(self, point: Point) -> Int { @to.minus(@from).cross(point.minus(@from)) }

// Where a layer's cloth stops, and how much of it is turned under there. Tracing may have
// moved the place by up to `blur`.
pub data End { at: Int, hem: Int = 0, is_sewn: Bool = false, blur: Int = 0 }

// An unbroken run of one layer. Its ends may be beyond those of the line.
pub data Piece { start: End, end: End }

// Widths are taken to the nearest tenth of a millimetre, so hems may overlap by half of that.
const allowed_overlap = mm / 20

pub fn Piece.has_clashing_hems(self) -> Bool {
  @start.hem + @end.hem > @end.at - @start.at + allowed_overlap
}

pub fn pieces(pattern: Pattern, layer: Size, time: Int, line: Line) -> List<Piece> {
  // The whole panel is within this distance, so these two ends are always out of sight.
  var ends: List<End> = [End { at: -2 * most_side }, End { at: 2 * most_side }]
  for position, cut in pattern.cuts {
    if cut.layer != layer { continue }
    turn = turned(position, time) else continue
    sewn = Step { cut: position, act: :sew }.done_by(time)
    for edge in cut.edges { ends += ends_on(edge, turn, sewn, line) }
  }

  ends.sort_by(end => end.at)
  all = List.filled_by(ends.size / 2, i => Piece { start: ends[2 * i], end: ends[2 * i + 1] })
  all.filter(piece => piece.end.at > 0 and piece.start.at < line.length())
}

// Nothing that happens during a step changes the section of any layer but its own.
pub proof fn a_step_changes_only_its_row(
  pattern: Pattern,
  number: Size,
  part: Percent,
  layer: Size,
  line: Line,
) {
  require number < pattern.cuts.size * 3 and pattern.cuts[number / 3].layer != layer
  claim if pieces(pattern, layer, number * 100, line) returns before {
    if pieces(pattern, layer, number * 100 + part, line) returns after { after == before }
  }
}

// Two layers that are cut along one line may be traced this far apart.
const tracing_blur = 3.0

// A hem looks longer where the line meets it at a slant, but no more so than at this sine.
const least_squareness = 0.4

fn ends_on(edge: Edge, turn: Percent, sewn: Percent, line: Line) -> List<End> {
  points = edge_at(edge, turn)
  var ends = List<End>()
  for i, from in points {
    next = (i + 1) % points.size
    to = points[next]
    (first, second) = (line.aside(from), line.aside(to))
    if (first > 0) == (second > 0) { continue }

    // The very point of a corner has no hem, but the edge beside it has.
    hem = max(edge.cutting_line[i].distance(from), edge.cutting_line[next].distance(to))

    // This is the sine of the angle between the line and the edge.
    squareness = F64((first - second).abs()) / (from.distance(to) * line.from.distance(line.to))
    ends.push(End {
      at: rounded(line.along(from.toward(to, F64(first) / F64(first - second)))),
      hem: rounded(hem / max(squareness, least_squareness)),
      is_sewn: i * 100 < points.size * sewn,
      blur: rounded(tracing_blur / squareness),
    })
  }

  ends
}

// The places where a cut that hasn't been made yet will cross the line.
pub fn cutting_places(edges: [Edge], line: Line) -> List<Int> {
  edges.flat_map(edge => places_on(edge, line)).filter(at => 0 <= at <= line.length()).sorted()
}

// In a small hole the cutting line shrinks to a prick, which counts if the line passes this near.
const prick_reach = mm / 10

fn places_on(edge: Edge, line: Line) -> List<Int> {
  ends = ends_on(edge, 0, 0, line)
  if not ends.is_empty() { return ends.map(end => end.at) }
  nearest = edge.cutting_line.min_by(point => line.aside(point).abs()) else return []
  if line.aside(nearest).abs() <= prick_reach * line.length() {
    [rounded(line.along(nearest))]
  } else {
    []
  }
}

// The ends that a cut leaves on the line, once it's folded.
pub fn folded_ends(edges: [Edge], line: Line) -> List<End> {
  edges.flat_map(edge => ends_on(edge, 100, 0, line)).filter(end => 0 <= end.at <= line.length())
}

// A stretch of the line along which one layer shows.
pub data Band { from: Int, to: Int, layer: Size }

// What is seen from above, given each layer's pieces from the top down.
pub fn bands(traced: [List<Piece>], length: Int) -> List<Band> {
  layers = lined_up(traced)
  var stops = layers.flatten().flat_map(piece => [piece.start.at, piece.end.at])
  stops = ([0, length] + stops.filter(at => 0 < at < length)).sorted()
  stops.dedup()

  var found = List<Band>()
  for i in 1..stops.size {
    (from, to) = (stops[i - 1], stops[i])
    layer = layers.find_where(
      each => each.any(piece => piece.start.at <= from and to <= piece.end.at)
    ) else continue
    if edit found.last() is some(band) and band.layer == layer {
      band.to = to
    } else {
      found.push(Band { from, to, layer })
    }
  }

  found
}

// Layers that are cut along one line are each traced afresh, and may differ by a hair. That's no
// band.
fn lined_up(layers: [List<Piece>]) -> List<List<Piece>> {
  var done = List<List<Piece>>()
  for layer in layers {
    above = done.flatten()
    (starts, ends) = (above.map(piece => piece.start), above.map(piece => piece.end))
    done.push(layer.map(piece => Piece {
      start: piece.start.among(starts),
      end: piece.end.among(ends),
    }))
  }

  done
}

// The one of these that can't be told from this end, or else this end.
fn End.among(self, others: [End]) -> End {
  others.first_where(other => (other.at - @at).abs() <= min(other.blur, @blur)) else self
}

// A narrow place that the line passes through.
pub data Squeeze { at: Int, width: Size }

// Two narrow places are shown as one unless they're this much more than a width apart.
const least_between_squeezes = mm

pub fn squeezes(flags: [Flag], layer: Size, line: Line) -> List<Squeeze> {
  var crossed = List<Mark>()
  for flag in flags {
    if flag.cause.layer != layer { continue }
    crossed += flag.marks.filter(mark => line.goes_across(mark))
  }

  // Several marks cross each place, and the narrowest stands for them all.
  var found = List<Squeeze>()
  for mark in crossed.sorted_by(each => each.width()) {
    at = rounded(line.along(mark.middle()))
    if found.all(other => (other.at - at).abs() > mark.width() + least_between_squeezes) {
      found.push(Squeeze { at, width: mark.width() })
    }
  }

  found
}

// A line shows a narrow place if it passes this near the middle of its mark.
const mark_reach = 0.4 * F64(mm)

// A line that runs along a narrow strip doesn't show its width. A circle is as wide every way.
pub fn Line.goes_across(self, mark: Mark) -> Bool {
  (heading, direction) = (@to.minus(@from), mark.direction())
  mark.middle().distance_to_segment(@from, @to) < mark_reach
    and (mark is :circle(_) or heading.dot(direction).abs() >= heading.cross(direction).abs())
}
