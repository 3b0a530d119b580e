// Works out where each layer has cloth in the finished panel, at each node of the grid.
import ./geometry { Point, mm }
import ./grid { columns, far, measure, pitch, rows, unreached }
import ./shape { Depth, Ring, Shape }

// No cut comes this near the panel's edge, where the layers are basted together. It's twice the
// largest allowance, so the border is never too narrow.
pub const border = 8 * mm

// How far each node of one layer is from a folded edge. That's positive where there is cloth, and
// zero or negative in an opening.
pub data Field { clearances: List<Int> }

pub fn Field.at(self, column: Int, row: Int) -> Int { @clearances[row * columns + column] }
pub fn Field.has_cloth(self, column: Int, row: Int) -> Bool { @at(column, row) > 0 }

// `fields` has each layer but the base. `owners` has the position of the frontmost shape that
// reaches each node, or -1.
pub type Relief { pub readonly fields: List<Field>, owners: List<Int> }

pub fn Relief.new(shapes: [Shape], base: Depth) -> Relief {
  var fields = List.filled(base, Field { clearances: List.filled(columns * rows, far) })
  var owners = List.filled(columns * rows, -1)
  var distances = List.filled(columns * rows, unreached)
  for position, shape in shapes {
    (rings, reach) = (shape.rings(), shape.reach())
    measure(edit distances, shape)
    for at in 0..distances.size {
      distance = replace(edit distances[at], unreached)
      if distance == unreached { continue }
      if distance < reach { owners[at] = position }
      for layer in 0..fields.size {
        edit clearance = fields[layer].clearances[at]
        clearance = layered(clearance, rings, distance, layer)
      }
    }
  }

  for edit field in fields { keep_border(edit field) }
  Relief { fields, owners }
}

// The position of the frontmost shape that reaches the node nearest to a point, or any node that is
// up to `spread` nodes from that one.
pub fn Relief.owner(self, point: Point, spread: Size = 0) -> Int {
  (column, row) = ((point.x + pitch / 2) / pitch, (point.y + pitch / 2) / pitch)
  var owner = -1
  for y in row - spread..=row + spread {
    for x in column - spread..=column + spread { owner = max(owner, @owners[y * columns + x]) }
  }

  owner
}

// A node's clearance in one layer, once a shape has been laid over what was there. `distance` is
// how far the node is from the shape's line.
fn layered(before: Int, rings: [Ring], distance: Int, layer: Depth) -> Int {
  // Inside the shape, a layer keeps its cloth unless the innermost ring there shows a lower one.
  claim every i, ring in rings {
    if distance < ring.reach and (every inner in 0..i { distance >= rings[inner].reach }) {
      (result > 0) == (ring.shows <= layer)
    }
  }

  // Outside the shape, nothing is cut or put back.
  claim if rings.all(ring => distance >= ring.reach) { (result > 0) == (before > 0) }

  var clearance = before
  for ring in reverse rings {
    inside = ring.reach - distance
    clearance = if ring.shows <= layer {
      max(clearance, inside)
    } else {
      min(clearance, 1 - inside)
    }
  }

  clearance
}

fn keep_border(edit field: Field) {
  for row in 0..rows {
    for column in 0..columns {
      from_edge = min(min(column, columns - 1 - column), min(row, rows - 1 - row)) * pitch
      edit clearance = field.clearances[row * columns + column]
      clearance = max(clearance, border + 1 - from_edge)
    }
  }
}
