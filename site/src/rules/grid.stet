// A fine grid over the panel, and the distance from each of its nodes to a shape.
import ./geometry { Loop, Point, Segment, bounds, crossing, crossings, mm }
import ./panel { Panel }
import ./shape { Shape }

pub const pitch = mm / 2

// A list of its nodes goes row by row.
pub type Grid { pub readonly panel: Panel, pub readonly columns: Size, pub readonly rows: Size }

pub fn Grid.new(panel: Panel) -> Grid {
  Grid { panel, columns: panel.width / pitch + 1, rows: panel.height / pitch + 1 }
}

// Distances matter only between the two nodes on either side of an edge, so they stop this far
// past.
pub const far = 2 * pitch
pub const unreached = 1 << 30

pub fn node(column: Int, row: Int) -> Point { Point { x: column * pitch, y: row * pitch } }

// A square of the grid, from this node rightward and down. `picks` has the position of each of a
// shape's segments that could be the nearest to a point in it.
pub data Tile { column: Int, row: Int, picks: List<u32> }

pub const tile_side = 4

// Fills in the distance to the shape's nearest line, at each node that the shape reaches or nearly
// does. It's negative inside an outline. The other nodes are left as they were. Returns the tiles
// that are near a line.
pub fn measure(edit distances: [Int], shape: Shape, grid: Grid) -> ignorable List<Tile> {
  (segments, margin) = (shape.all_segments(grid.panel), shape.reach() + far)
  whole = Block { column: 0, row: 0, side: 1 << max(grid.columns, grid.rows).bit_width() }
  var tiles = List<Tile>()
  find_tiles(edit tiles, whole, segments, List.filled_by(segments.size, i => u32(i)), margin, grid)
  for tile in tiles { measure_nodes(edit distances, tile, segments, margin, grid) }
  if shape.is_closed() {
    for line in shape.lines(grid.panel) { mark_inside(edit distances, line, grid) }
  }

  tiles
}

// How far a point is from the nearest of the picked segments, if that's less than the margin.
pub fn distance_within(point: Point, segments: [Segment], picks: [u32], margin: Int) -> Int {
  var nearest = F64(margin)
  for pick in picks {
    (from, to) = segments[pick]
    nearest = min(nearest, point.nudged_distance_to_segment(from, to))
  }

  if nearest < F64(margin) { nearest.to_int_clamped(0, margin) } else { unreached }
}

// The same distance, for a point that is inside an outline.
pub fn sunk(distance: Int) -> Int { -1 - min(distance, far) }

// A square of the grid, whose side is a power of two.
pub data Block { column: Int, row: Int, side: Int }

// Each quarter of a block tries only the segments that could be the nearest to one of its points.
// So the time taken hardly depends on how wide the channels are, or how often the shape is
// repeated.
fn find_tiles(
  edit tiles: List<Tile>,
  block: Block,
  segments: [Segment],
  picks: [u32],
  margin: Int,
  grid: Grid,
) {
  if block.column >= grid.columns or block.row >= grid.rows { return }
  candidates = block.candidates(segments, picks, margin)
  if candidates.is_empty() { return }
  if block.side <= tile_side {
    return tiles.push(Tile { column: block.column, row: block.row, picks: candidates })
  }

  side = block.side / 2
  for quarter in 0..4 {
    (column, row) = (block.column + quarter % 2 * side, block.row + quarter / 2 * side)
    find_tiles(edit tiles, Block { column, row, side }, segments, candidates, margin, grid)
  }
}

// Those of the picked segments that could be the nearest to a point of the block, within the
// margin.
pub fn Block.candidates(self, segments: [Segment], picks: [u32], margin: Int) -> List<u32> {
  half = @side * pitch / 2
  middle = node(@column, @row).plus(Point { x: half, y: half })
  gaps = picks.map(pick => middle.distance_to_segment(segments[pick].0, segments[pick].1))

  // No point of the block is as far as this from its middle.
  radius = 1.42 * F64(half)
  limit = min((gaps.min() else 0.0) + 2.0 * radius, F64(margin) + radius)
  var kept = List<u32>()
  for i, gap in gaps {
    if gap <= limit { kept.push(picks[i]) }
  }

  kept
}

fn measure_nodes(edit distances: [Int], tile: Tile, segments: [Segment], margin: Int, grid: Grid) {
  for row in tile.row..min(tile.row + tile_side, grid.rows) {
    for column in tile.column..min(tile.column + tile_side, grid.columns) {
      distances[row * grid.columns + column] =
        distance_within(node(column, row), segments, tile.picks, margin)
    }
  }
}

// A node that's inside another copy of the shape is negative already, and stays so.
fn mark_inside(edit distances: [Int], line: [Point], grid: Grid) {
  box = bounds(line)
  for row in first_node(box.top)..min(first_node(box.bottom), grid.rows) {
    for span in crossings(line, row * pitch).sorted().chunks(2) {
      for column in first_node(span[0])..min(first_node(span[1]), grid.columns) {
        edit distance = distances[row * grid.columns + column]
        if distance >= 0 { distance = sunk(distance) }
      }
    }
  }
}

// The next node along a row, wherever some loops cross one. These are in order, so the nodes inside
// the loops run from the first up to the second, from the third up to the fourth, and so on.
pub fn nodes_after_crossings(loops: [Loop], grid: Grid) -> List<Int> {
  var found = List<Int>()
  for points in loops {
    for i, from in points {
      to = points[(i + 1) % points.size]
      for row in first_node(min(from.y, to.y))..first_node(max(from.y, to.y)) {
        x = crossing(from, to, row * pitch) else panic("the step passes this row")
        found.push(row * grid.columns + first_node(x))
      }
    }
  }

  found.sorted()
}

fn first_node(from: Int) -> Int { max(from.ceil_div(pitch), 0) }
