// The distance from any point of the panel to the shapes that are near it. The grid has that only
// at its nodes, and a corner may lie between them.
import ./geometry { Point, Segment, bounds, crossing }
import ./grid { Block, Grid, Tile, distance_within, far, node, pitch, sunk, tile_side }
import ./shape { Ring, Shape }

const tile_width = tile_side * pitch
const tile_diagonal = 3 * tile_width / 2

fn tile_columns(grid: Grid) -> Size { grid.columns / tile_side + 1 }
fn tile_rows(grid: Grid) -> Size { grid.rows / tile_side + 1 }

// `tiles` has the shapes that are near each tile, from the back to the front.
pub type Closeup { grid: Grid, figures: List<Figure>, tiles: List<List<Nearby>> }

// `slices` has what each row of tiles holds of the shape's outlines.
data Figure { rings: List<Ring>, reach: Int, segments: List<Segment>, slices: List<List<Slice>> }

// The sides of one outline that pass through a row of tiles.
data Slice { left: Int, right: Int, sides: List<Segment> }

// `position` is the shape's. It has no segments to pick if the tile is deep inside it.
pub data Nearby { position: Int, picks: List<u32> }

pub fn Closeup.new(grid: Grid) -> Closeup {
  Closeup {
    grid,
    figures: [],
    tiles: List.filled(tile_columns(grid) * tile_rows(grid), List<Nearby>()),
  }
}

// Adds the next shape, given what the grid has measured of it. Where it covers a tile with room to
// spare, the shapes behind it are forgotten, so that a pile of them isn't slow.
pub fn Closeup.add(edit self, shape: Shape, take tiles: List<Tile>, distances: [Int]) {
  (position, reach) = (@figures.size, shape.reach())
  @figures.push(Figure {
    rings: shape.rings(),
    reach,
    segments: shape.all_segments(@grid.panel),
    slices: slices_of(shape, @grid),
  })

  for Tile { column, row, picks } in take tiles {
    edit shapes = @tiles[tile_at(node(column, row), @grid)]
    if distances[row * @grid.columns + column] + tile_diagonal + far < reach { shapes.clear() }
    shapes.push(Nearby { position, picks })
  }

  for row in 0..@grid.rows by tile_side {
    for column in 0..@grid.columns by tile_side {
      if distances[row * @grid.columns + column] >= 0 { continue }
      edit shapes = @tiles[tile_at(node(column, row), @grid)]
      if shapes.last()?.position != position { shapes = [Nearby { position, picks: [] }] }
    }
  }
}

fn tile_at(point: Point, grid: Grid) -> Int {
  point.y / tile_width * tile_columns(grid) + point.x / tile_width
}

fn slices_of(shape: Shape, grid: Grid) -> List<List<Slice>> {
  var slices = List.filled(tile_rows(grid), List<Slice>())
  if not shape.is_closed() { return slices }
  for line in shape.lines(grid.panel) {
    var passing = List.filled(tile_rows(grid), List<Segment>())
    for (from, to) in shape.segments(line) {
      (top, bottom) = (min(from.y, to.y) / tile_width, max(from.y, to.y) / tile_width)
      for row in max(top, 0)..=min(bottom, tile_rows(grid) - 1) { passing[row].push((from, to)) }
    }

    box = bounds(line)
    for row, sides in passing {
      if not sides.is_empty() {
        slices[row].push(Slice { left: box.left, right: box.right, sides })
      }
    }
  }

  slices
}

fn Figure.holds(self, point: Point) -> Bool {
  @slices[point.y / tile_width].any(slice => slice.holds(point))
}

fn Slice.holds(self, point: Point) -> Bool {
  if point.x < @left or point.x > @right { return false }
  var is_inside = false
  for (from, to) in @sides {
    x = crossing(from, to, point.y) else continue
    if x <= point.x { is_inside = not is_inside }
  }

  is_inside
}

pub fn Closeup.near(self, point: Point) -> [Nearby] { @tiles[tile_at(point, @grid)] }

// The same for one cell, with only the segments that could decide whether a point of it has cloth.
pub fn Closeup.deciding(self, column: Int, row: Int) -> List<Nearby> {
  @near(node(column, row)).filter_map(shape => {
    figure = @figures[shape.position]
    picks =
      Block { column, row, side: 1 }.candidates(figure.segments, shape.picks, figure.reach + 3)
    if picks.is_empty() and not figure.holds(node(column, row)) { return none }
    Nearby { position: shape.position, picks }
  })
}

pub fn Closeup.rings(self, shape: Nearby) -> [Ring] { @figures[shape.position].rings }

// It's negative inside an outline, and `unreached` far from the shape.
pub fn Closeup.distance(self, shape: Nearby, point: Point) -> Int {
  figure = @figures[shape.position]
  distance = distance_within(point, figure.segments, shape.picks, figure.reach + far)
  if figure.holds(point) { sunk(distance) } else { distance }
}

// The position of the frontmost shape that reaches a point of an opening or its edge, give or take
// `slack`, or else of the one that comes nearest.
pub fn Closeup.owner(self, point: Point, slack: Size) -> Int {
  nearest = @near(point).min_by(shape => {
    beyond = @distance(shape, point) + 1 - @figures[shape.position].reach
    (max(beyond, slack), -shape.position)
  }) else panic("only a shape makes an opening")

  nearest.position
}
