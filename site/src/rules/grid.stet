// A fine grid over the panel, and the distance from each of its nodes to a shape.
import ./geometry { Point, bounds, crossings, mm, panel_height, panel_width }
import ./shape { Shape }

pub const pitch = mm / 2
pub const columns = panel_width / pitch + 1
pub const rows = panel_height / pitch + 1

// Distances matter only between the two nodes on either side of an edge, so they stop this far
// past.
pub const far = 2 * pitch
pub const unreached = 1 << 30

pub fn node(column: Int, row: Int) -> Point { Point { x: column * pitch, y: row * pitch } }

// Fills in the distance to the shape's nearest line, at each node that the shape reaches or nearly
// does. It's negative inside an outline. The other nodes are left as they were.
pub fn measure(edit distances: [Int], shape: Shape) {
  lines = shape.lines()
  whole = Block { column: 0, row: 0, side: 512 }
  measure_block(
    edit distances,
    whole,
    lines.flat_map(line => shape.segments(line)),
    shape.reach() + far,
  )
  if not shape.is_closed() { return }
  for line in lines { mark_inside(edit distances, line) }
}

// A square of nodes, whose side is a power of two.
data Block { column: Int, row: Int, side: Int }

const smallest_side = 4

// Each quarter of a block tries only the segments that could be the nearest to one of its nodes. So
// the time taken hardly depends on how wide the channels are, or how often the shape is repeated.
fn measure_block(edit distances: [Int], block: Block, segments: [(Point, Point)], margin: Int) {
  if block.column >= columns or block.row >= rows { return }
  candidates = block.candidates(segments, margin)
  if candidates.is_empty() { return }
  if block.side <= smallest_side {
    return measure_nodes(edit distances, block, candidates, margin)
  }

  side = block.side / 2
  for quarter in 0..4 {
    (column, row) = (block.column + quarter % 2 * side, block.row + quarter / 2 * side)
    measure_block(edit distances, Block { column, row, side }, candidates, margin)
  }
}

fn Block.candidates(self, segments: [(Point, Point)], margin: Int) -> List<(Point, Point)> {
  half = (@side - 1) * pitch / 2
  middle = node(@column, @row).plus(Point { x: half, y: half })
  gaps = segments.map(((from, to)) => middle.distance_to_segment(from, to))

  // No node of the block is as far as this from its middle.
  radius = 1.42 * F64(half)
  limit = min((gaps.min() else 0.0) + 2.0 * radius, F64(margin) + radius)
  var kept = List<(Point, Point)>()
  for i, gap in gaps {
    if gap <= limit { kept.push(segments[i]) }
  }

  kept
}

fn measure_nodes(edit distances: [Int], block: Block, segments: [(Point, Point)], margin: Int) {
  for row in block.row..min(block.row + block.side, rows) {
    for column in block.column..min(block.column + block.side, columns) {
      place = node(column, row)
      var nearest = F64(margin)
      for (from, to) in segments { nearest = min(nearest, place.distance_to_segment(from, to)) }
      if nearest < F64(margin) {
        distances[row * columns + column] = nearest.to_int_clamped(0, margin)
      }
    }
  }
}

// A node that's inside another copy of the shape is negative already, and stays so.
fn mark_inside(edit distances: [Int], line: [Point]) {
  box = bounds(line)
  for row in first_node(box.top)..end_node(box.bottom, rows) {
    for span in crossings(line, row * pitch).sorted().chunks(2) {
      for column in first_node(span[0])..end_node(span[1], columns) {
        edit distance = distances[row * columns + column]
        if distance >= 0 { distance = -1 - min(distance, far) }
      }
    }
  }
}

fn first_node(from: Int) -> Int { max(from.ceil_div(pitch), 0) }
fn end_node(to: Int, count: Int) -> Int { min(to.floor_div(pitch) + 1, count) }
