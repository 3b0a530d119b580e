// Works out where each layer has cloth in the finished panel, at the nodes of a fine grid.
import ./design { Design }
import ./geometry { Point, bounds, crossings, mm, panel_height, panel_width }
import ./shape { Depth, Ring, Shape }

pub const pitch = mm / 2
pub const columns = panel_width / pitch + 1
pub const rows = panel_height / pitch + 1

// No cut comes this near the panel's edge, where the layers are basted together. It's twice the
// largest allowance, so the border is never too narrow.
pub const border = 8 * mm

// Distances matter only between the two nodes on either side of an edge, so they stop here.
const far = 2 * pitch
const unreached = 1 << 30

// How far each node of one layer is from a folded edge. That's positive where there is cloth, and
// zero or negative in an opening.
pub data Field { clearances: List<Int> }

pub fn node(column: Int, row: Int) -> Point { Point { x: column * pitch, y: row * pitch } }
pub fn Field.at(self, column: Int, row: Int) -> Int { @clearances[row * columns + column] }
pub fn Field.has_cloth(self, column: Int, row: Int) -> Bool { @at(column, row) > 0 }

// `fields` has each layer but the base. `owners` has the position of the frontmost shape that
// reaches each node, or -1.
pub type Relief { pub readonly fields: List<Field>, owners: List<Int> }

pub fn Relief.new(design: Design) -> Relief {
  var fields = List.filled(design.base(), Field { clearances: List.filled(columns * rows, far) })
  var owners = List.filled(columns * rows, -1)
  var distances = List.filled(columns * rows, unreached)
  for position, shape in design.shapes {
    (rings, reach) = (shape.rings(), shape.reach())
    for line in shape.lines() { measure(edit distances, shape, line) }
    for at in 0..distances.size {
      distance = replace(edit distances[at], unreached)
      if distance == unreached { continue }
      if distance < reach { owners[at] = position }
      for layer in 0..fields.size {
        edit clearance = fields[layer].clearances[at]
        clearance = layered(clearance, rings, distance, layer)
      }
    }
  }

  for edit field in fields { keep_border(edit field) }
  Relief { fields, owners }
}

// The position of the frontmost shape that reaches the node nearest to a point, or any node that is
// up to `spread` nodes from that one.
pub fn Relief.owner(self, point: Point, spread: Size = 0) -> Int {
  (column, row) = ((point.x + pitch / 2) / pitch, (point.y + pitch / 2) / pitch)
  var owner = -1
  for y in row - spread..=row + spread {
    for x in column - spread..=column + spread { owner = max(owner, @owners[y * columns + x]) }
  }

  owner
}

// A node's clearance in one layer, once a shape has been laid over what was there. `distance` is
// how far the node is from the shape's line.
fn layered(before: Int, rings: [Ring], distance: Int, layer: Depth) -> Int {
  // Inside the shape, a layer keeps its cloth unless the innermost ring there shows a lower one.
  claim every i, ring in rings {
    if distance < ring.reach and (every inner in 0..i { distance >= rings[inner].reach }) {
      (result > 0) == (ring.shows <= layer)
    }
  }

  // Outside the shape, nothing is cut or put back.
  claim if rings.all(ring => distance >= ring.reach) { (result > 0) == (before > 0) }

  var clearance = before
  for ring in reverse rings {
    inside = ring.reach - distance
    clearance = if ring.shows <= layer {
      max(clearance, inside)
    } else {
      min(clearance, 1 - inside)
    }
  }

  clearance
}

// Lowers each node's distance to that from one of a shape's lines, wherever that could matter.
fn measure(edit distances: [Int], shape: Shape, line: [Point]) {
  margin = shape.reach() + far
  for (from, to) in shape.segments(line) {
    box = bounds([from, to])
    for row in first_node(box.top - margin)..end_node(box.bottom + margin, rows) {
      for column in first_node(box.left - margin)..end_node(box.right + margin, columns) {
        distance = node(column, row).distance_to_segment(from, to).to_int_clamped(0, margin)
        edit nearest = distances[row * columns + column]

        // A node that's inside another copy of the shape is negative, and stays so.
        if distance < margin { nearest = min(nearest, distance) }
      }
    }
  }

  if shape.is_closed() { mark_inside(edit distances, line) }
}

// Makes the distances inside an outline negative.
fn mark_inside(edit distances: [Int], line: [Point]) {
  box = bounds(line)
  for row in first_node(box.top)..end_node(box.bottom, rows) {
    for span in crossings(line, row * pitch).sorted().chunks(2) {
      for column in first_node(span[0])..end_node(span[1], columns) {
        edit distance = distances[row * columns + column]
        if distance >= 0 { distance = -1 - min(distance, far) }
      }
    }
  }
}

fn first_node(from: Int) -> Int { max(from.ceil_div(pitch), 0) }
fn end_node(to: Int, count: Int) -> Int { min(to.floor_div(pitch) + 1, count) }

fn keep_border(edit field: Field) {
  for row in 0..rows {
    for column in 0..columns {
      from_edge = min(min(column, columns - 1 - column), min(row, rows - 1 - row)) * pitch
      edit clearance = field.clearances[row * columns + column]
      clearance = max(clearance, border + 1 - from_edge)
    }
  }
}
