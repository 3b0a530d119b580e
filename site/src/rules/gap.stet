// Small steps along a layer's folded edge.
import ./field { Field }
import ./geometry { Loop, Point }
import ./grid { node, pitch }
import ./panel { most_side }

data Spot { at: Point, clearance: Int }

fn spot(at: Point, measure: fn(Point) -> Int) -> Spot { Spot { at, clearance: measure(at) } }

// Two spots side by side, with an edge between them. A wide gap is between two nodes, and a fine
// one is a hundredth of a millimetre across. A gate is a fine gap that lies on a line of the grid.
pub type Gap { open: Spot, cloth: Spot }

// This is none if both spots have cloth, or neither has.
fn between(one: Spot, other: Spot) -> Gap? {
  if (one.clearance > 0) == (other.clearance > 0) { return none }
  if one.clearance > 0 { Gap { open: other, cloth: one } } else { Gap { open: one, cloth: other } }
}

fn wide_gap(field: Field, first: Point, second: Point) -> Gap? {
  between(spot(first, point => field.at(point)), spot(second, point => field.at(point)))
}

// A gate wherever a row of nodes passes into an opening or out of one.
pub fn gates_in_rows(field: Field) -> List<Gap> {
  var gates = List<Gap>()
  for row in 0..field.grid.rows {
    for column in 1..field.grid.columns {
      if field.has_cloth(column, row) == field.has_cloth(column - 1, row) { continue }
      wide = wide_gap(field, node(column - 1, row), node(column, row)) else never
      gates.push(wide.narrowed(field))
    }
  }

  gates
}

// The gates of each sliver that crosses a line of the grid between two nodes.
pub fn gates_of_slivers(field: Field) -> List<Gap> {
  columns = field.grid.columns
  var gates = List<Gap>()
  for at, clearance in field.clearances {
    // This also passes over the outermost rows and columns, which are deep in the border.
    if clearance.abs() >= pitch { continue }
    first = Spot { at: node(at % columns, at / columns), clearance }
    for next in [at + 1, at + columns] {
      if field.is_even_at(at, next - at) and field.is_even_at(next, next - at) { continue }
      second = Spot { at: node(next % columns, next / columns), clearance: field.clearances[next] }
      look_between(field, first, second, edit gates)
    }
  }

  gates
}

fn look_between(field: Field, first: Spot, second: Spot, edit gates: List<Gap>) {
  if between(first, second) is none {
    sliver =
      sliver_between(field, first, second, if first.clearance > 0 { -1 } else { 1 }) else return
    for end in [first, second] {
      gates.push((between(end, sliver) else never).narrowed(field))
    }

    return
  }

  // What seems to be one edge may be three.
  middle = halfway(field, first, second)
  if is_even(first, middle, second) { return }
  for (from, to) in [(first, middle), (middle, second)] {
    if between(from, to) is some(half) { gates.push(half.narrowed(field)) }
    look_between(field, from, to, edit gates)
  }
}

// A curve that only grazes a line of the grid doesn't cross it by this much.
const sliver_depth = 3

// A spot between two others that's well into cloth if `sign` is 1, or into an opening if it's -1.
fn sliver_between(field: Field, first: Spot, second: Spot, sign: Int) -> Spot? {
  // The clearance changes no faster than the distance, so there may be no room for one.
  width = second.at.x - first.at.x + second.at.y - first.at.y
  if sign * (first.clearance + second.clearance) + width <= 2 * sliver_depth { return none }

  middle = halfway(field, first, second)
  if sign * middle.clearance >= sliver_depth { return middle }
  if is_even(first, middle, second) { return none }
  sliver_between(field, first, middle, sign) else sliver_between(field, middle, second, sign)
}

fn halfway(field: Field, first: Spot, second: Spot) -> Spot {
  spot(first.at.toward(second.at, 0.5), point => field.at(point))
}

// Near a single straight edge the clearance changes evenly, and nothing more can lie between.
fn is_even(first: Spot, middle: Spot, second: Spot) -> Bool {
  middle == second or (2 * middle.clearance - first.clearance - second.clearance).abs() <= 2
}

pub fn Gap.in_opening(self) -> Point { @open.at }
pub fn Gap.on_cloth(self) -> Point { @cloth.at }

// The side of a fine gap that's nearer the edge.
pub fn Gap.edge(self) -> Point {
  if @share() < 0.5 { @cloth.at } else { @open.at }
}

// How much of the way from the cloth to the opening the clearance runs out.
fn Gap.share(self) -> F64 {
  (F64(@cloth.clearance) - 0.5) / F64(@cloth.clearance - @open.clearance)
}

// No two fine gaps have the same number.
pub fn Gap.number(self) -> Int {
  (@open.at.y + @cloth.at.y) * 2 * most_side + @open.at.x + @cloth.at.x
}

fn Gap.is_level(self) -> Bool { @open.at.y == @cloth.at.y }

fn Gap.is_gate(self) -> Bool {
  (if @is_level() { @open.at.y } else { @open.at.x }) % pitch == 0
}

fn Gap.forward(self) -> Point {
  Point { x: @cloth.at.y - @open.at.y, y: @open.at.x - @cloth.at.x }
}

// Cloth that touches only at a corner counts as joined, so that a thin strip is kept and flagged.
fn Gap.next(self, measure: fn(Point) -> Int) -> Gap {
  left = spot(@open.at.plus(@forward()), measure)
  if left.clearance > 0 { return Gap { open: @open, cloth: left } }
  right = spot(@cloth.at.plus(@forward()), measure)
  if right.clearance > 0 { return Gap { open: left, cloth: right } }
  Gap { open: right, cloth: @cloth }
}

// The node before a gate, to the left of it or above.
fn Gap.first_node(self) -> Point {
  node(min(@open.at.x, @cloth.at.x) / pitch, min(@open.at.y, @cloth.at.y) / pitch)
}

// Follows the edge from a gate across the cell ahead, by fine gaps, and returns the gate by which
// it leaves. If that's one side of a sliver, no node may show the other. So every gate between the
// same two nodes of a row is added to `noticed`.
pub fn Gap.creep(self, field: Field, edit points: Loop, edit noticed: List<Gap>) -> Gap {
  (first, forward) = (@first_node(), @forward())
  shapes =
    field.closeup.deciding(first.x / pitch + min(forward.x, 0), first.y / pitch + min(forward.y, 0))
  var gap = self
  loop {
    points.push(gap.edge())
    gap = gap.next(point => field.among(shapes, point))
    if gap.is_gate() { break }
  }

  if not gap.is_level() { return gap }
  start = gap.first_node()
  spots = List.filled_by(pitch + 1, x => {
    spot(start.plus(Point { x, y: 0 }), point => field.among(shapes, point))
  })

  for x in 0..pitch {
    if between(spots[x], spots[x + 1]) is some(gate) { noticed.push(gate) }
  }

  gap
}

// The gate by which the edge leaves the cell ahead, to judge by the cell's nodes. It's none if they
// don't show this edge.
pub fn Gap.likely_exit(self, field: Field) -> Gap? {
  first = @first_node()
  wide = try wide_gap(field, first, first.plus(if @is_level() { node(1, 0) } else { node(0, 1) }))
  if wide.forward().dot(@forward()) < 0 { return none }
  wide.next(point => field.at(point)).narrowed(field)
}

// A gate within a wide gap.
fn Gap.narrowed(self, field: Field) -> Gap {
  var gap = self
  loop {
    width = (gap.open.at.x - gap.cloth.at.x).abs() + (gap.open.at.y - gap.cloth.at.y).abs()
    if width == 1 { return gap }
    least = 1.0 / F64(width)
    guess = spot(
      gap.cloth.at.toward(gap.open.at, gap.share().clamp(least, 1.0 - least)),
      point => field.at(point),
    )
    if guess.clearance > 0 { gap.cloth = guess } else { gap.open = guess }
  }
}
