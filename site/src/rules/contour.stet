// Traces the folded edges of one layer. The grid finds each edge, and gives a shortcut across a
// cell where it's smooth. Anywhere else it's followed a hundredth of a millimetre at a time, so
// that it reaches the very point of a corner, and doesn't jump to another edge that's near.
import ./curves { evened }
import ./field { Field }
import ./gap { Gap, gates_in_rows, gates_of_slivers }
import ./geometry { Bounds, Loop, Point, bounds, rounded, surrounds }
import ./grid { pitch }

// An edge counts as straight for as long as it strays by no more than this.
const tolerance = 1.5

// One connected hole in a layer. Each loop runs with the cloth on its right. An island is a piece
// of the layer that is left standing in the hole, and `inside` is any point that is cut away.
pub data Opening { rim: Loop, islands: List<Loop> = [], inside: Point }

// Once round an edge, from a gate. `area` is twice what it encloses, and is negative for an island.
data Trail { start: Gap, points: Loop, box: Bounds, area: Int, is_closed: Bool }

pub fn openings(field: Field) -> List<Opening> {
  all = trails(field).filter(trail => not is_crumb(trail.box))
  rims = all.filter(trail => trail.area > 0)
  var found = rims.map(rim => Opening { rim: rim.fold(), inside: rim.start.in_opening() })
  for island in all {
    if island.area >= 0 { continue }
    if innermost(rims, island.start.on_cloth()) is some(at) {
      found[at].islands.push(island.fold())
    }
  }

  found
}

fn Trail.fold(self) -> Loop { evened(@points, tolerance, F64(pitch)) }

// Shapes that almost meet can leave a crumb between them, which is no part of the design.
fn is_crumb(box: Bounds) -> Bool {
  max(box.right - box.left, box.bottom - box.top) < 3 * pitch / 2
}

// The position of the smallest rim that surrounds a point.
fn innermost(rims: [Trail], point: Point) -> Int? {
  var found: Int? = none
  for at, rim in rims {
    if found is some(other) and rims[other].area < rim.area { continue }
    if rim.box.has(point) and surrounds(rim.points, point) { found = at }
  }

  found
}

// `starts` has the gates to set out from, and the sets have gates' numbers. Only one way leads to a
// gate, unless a shortcut has missed a hairline. No shortcut is then taken to that gate again.
data Walk { starts: List<Gap>, passed: Set<Int> = Set(), doubted: Set<Int> = Set() }

fn trails(field: Field) -> List<Trail> {
  var walk = Walk { starts: gates_in_rows(field) }
  found = walk.follow_until_sure(field)

  // What seemed a sliver may only be the fringe of an edge that's been traced, and then leads into
  // it.
  walk.starts = gates_of_slivers(field)
  found + walk.follow_all(field).filter(trail => trail.is_closed)
}

// The tracing begins again for as long as it raises new doubts, which is seldom.
fn Walk.follow_until_sure(edit self, field: Field) -> List<Trail> {
  loop {
    doubts = @doubted.size
    found = @follow_all(field)
    if @doubted.size == doubts { return found }
    @passed.clear()
  }
}

fn Walk.follow_all(edit self, field: Field) -> List<Trail> {
  var found = List<Trail>()
  var at = 0
  while at < @starts.size {
    start = copy @starts[at]
    if not @passed.has(start.number()) { found.push(@follow(field, start)) }
    at += 1
  }

  found
}

fn Walk.follow(edit self, field: Field, start: Gap) -> Trail {
  var points: Loop = []
  var gate = start
  while @passed.add(gate.number()) {
    gate = @shortcut(field, gate, edit points) else gate.creep(field, edit points, edit @starts)
  }

  is_closed = gate.number() == start.number()
  if not is_closed { @doubted.add(gate.number()) }
  area = List.filled_by(points.size, i => points[(i + 1) % points.size].cross(points[i])).sum()
  Trail { start, box: bounds(points), area, points, is_closed }
}

// Crosses a cell in a few strides if the edge is smooth there, and returns the gate by which it
// leaves.
fn Walk.shortcut(self, field: Field, gate: Gap, edit points: Loop) -> Gap? {
  exit = try gate.likely_exit(field)
  if @doubted.has(exit.number()) { return none }
  count = points.size
  if stride(field, gate.edge(), exit.edge(), edit points) { return exit }
  points.truncate(count)
  none
}

const shortest_stride = 20.0

// Tries to join two points of an edge by straight pieces, halving them where it curves.
fn stride(field: Field, from: Point, to: Point, edit points: Loop) -> Bool {
  if from == to or (is_clear(field, from, to, probe) and is_clear(field, from, to, -probe)) {
    points.push(from)
    return true
  }

  if from.distance(to) < shortest_stride { return false }
  middle = beside(from, to, 0.5 - F64(field.at(from.toward(to, 0.5))))
  stride(field, from, middle, edit points) and stride(field, middle, to, edit points)
}

// This is over half the pitch, so that it notices any sliver that could pass between two nodes.
const probe = 35.0

// Whether the clearance this far to the right of a line is what a straight edge would leave. A
// bend, or another edge that's near, would change it.
fn is_clear(field: Field, from: Point, to: Point, aside: F64) -> Bool {
  point = beside(from, to, aside)
  expected = F64(to.minus(from).cross(point.minus(from))) / from.distance(to)
  (F64(field.at(point)) - 0.5).is_near(expected, tolerance)
}

// The point that is this far to the right of the middle of a line.
fn beside(from: Point, to: Point, aside: F64) -> Point {
  (run, rise, share) = (F64(to.x - from.x), F64(to.y - from.y), aside / from.distance(to))
  from.plus(Point { x: rounded(run / 2.0 - rise * share), y: rounded(rise / 2.0 + run * share) })
}
