// Traces the folded edges of one layer, from its field.
import ./field { Field }
import ./geometry { Loop, Point, bounds }
import ./grid { columns, node, pitch, rows }

// Points that are any closer than this would give an edge's direction badly.
const least_step = pitch / 2

// One connected hole in a layer. Each loop runs with the cloth on its right. An island is a piece
// of the layer that is left standing in the hole, and `inside` is any point that is cut away.
pub data Opening { rim: Loop, islands: List<Loop> = [], inside: Point }

// Two nodes side by side, with an edge between them. These points count columns and rows.
data Gap { open: Point, cloth: Point }

pub fn openings(field: Field) -> List<Opening> {
  var found = List<Opening>()

  // For each node, the opening whose edge has been traced just to the left of it.
  var traced = List.filled(columns * rows, -1)
  for row in 0..rows {
    // The opening that the row entered last. Any new edge by which it leaves that is an island's.
    var current = -1
    for column in 1..columns {
      is_leaving = field.has_cloth(column, row)
      if is_leaving == field.has_cloth(column - 1, row) { continue }
      (left, right) = (Point { x: column - 1, y: row }, Point { x: column, y: row })
      if traced[row * columns + column] >= 0 {
        current = traced[row * columns + column]
      } else if is_leaving {
        island = follow(field, Gap { open: left, cloth: right }, current, edit traced)
        if not is_speck(island) { found[current].islands.push(island) }
      } else {
        current = found.size
        rim = follow(field, Gap { open: right, cloth: left }, current, edit traced)
        found.push(Opening { rim, inside: node(column, row) })
      }
    }
  }

  found.retain(opening => not is_speck(opening.rim))
  found
}

// The tip of a corner can leave a loop round a single node, which is no part of the design.
fn is_speck(points: Loop) -> Bool {
  box = bounds(points)
  points.size < 3 or max(box.right - box.left, box.bottom - box.top) < 3 * pitch / 2
}

// Goes once round an edge, and marks it as belonging to this opening.
fn follow(field: Field, start: Gap, opening: Int, edit traced: [Int]) -> Loop {
  var points: Loop = [start.edge(field)]
  var gap = start
  loop {
    if gap.open.y == gap.cloth.y {
      traced[gap.open.y * columns + max(gap.open.x, gap.cloth.x)] = opening
    }

    gap = gap.next(field)
    if gap == start { return points }
    point = gap.edge(field)
    if is_step(points[points.size - 1], point) and is_step(points[0], point) { points.push(point) }
  }
}

fn is_step(from: Point, to: Point) -> Bool { from.squared_distance(to) >= least_step * least_step }

// Cloth that touches only at a corner counts as joined, so that a thin strip is kept and flagged.
fn Gap.next(self, field: Field) -> Gap {
  forward = Point { x: @cloth.y - @open.y, y: @open.x - @cloth.x }
  (left, right) = (@open.plus(forward), @cloth.plus(forward))
  if field.has_cloth(left.x, left.y) { return Gap { open: @open, cloth: left } }
  if field.has_cloth(right.x, right.y) { return Gap { open: left, cloth: right } }
  Gap { open: right, cloth: @cloth }
}

// The place between the two nodes where the clearance runs out.
fn Gap.edge(self, field: Field) -> Point {
  (high, low) = (field.at(node(@cloth.x, @cloth.y)), field.at(node(@open.x, @open.y)))
  share = (F64(high) - 0.5) / F64(high - low)
  node(@cloth.x, @cloth.y).toward(node(@open.x, @open.y), share)
}
