// Works out where each layer has cloth in the finished panel. That's kept for each node of the
// grid, and found afresh for a point between them.
import ./closeup { Closeup, Nearby }
import ./geometry { Loop, Point, mm }
import ./grid { Grid, far, measure, node, nodes_after_crossings, pitch, unreached }
import ./panel { Panel }
import ./shape { Depth, Ring, Shape }

// No cut comes this near the panel's edge, where the layers are basted together. It's twice the
// largest allowance, so the border is never too narrow.
pub const border = 8 * mm

// How far each node of one layer is from a folded edge. That's positive where there is cloth, and
// zero or negative in an opening.
pub data Field { clearances: List<Int>, layer: Depth, grid: Grid, closeup: Frozen<Closeup> }

pub fn Field.has_cloth(self, column: Int, row: Int) -> Bool {
  @clearances[row * @grid.columns + column] > 0
}

// Whether the clearance changes evenly through a node, from the one that's `step` positions before
// it to the one that's as many after. It does near a single edge that's nearly straight.
pub fn Field.is_even_at(self, at: Int, step: Int) -> Bool {
  (@clearances[at - step] + @clearances[at + step] - 2 * @clearances[at]).abs() <= 4
}

// The clearance at any point, whether or not it's a node.
pub fn Field.at(self, point: Point) -> Int {
  if point.x % pitch == 0 and point.y % pitch == 0 {
    return @clearances[point.y / pitch * @grid.columns + point.x / pitch]
  }

  @among(@closeup.near(point), point)
}

// The clearance that just these shapes give.
pub fn Field.among(self, shapes: [Nearby], point: Point) -> Int {
  var clearance = far
  for shape in shapes {
    distance = @closeup.distance(shape, point)
    if distance != unreached {
      clearance = layered(clearance, @closeup.rings(shape), distance, @layer)
    }
  }

  with_border(clearance, point, @grid.panel)
}

// `fields` has each layer but the base. `fronts` has the position of the frontmost shape at each
// node that any shape covers.
pub type Relief { pub readonly fields: List<Field>, fronts: List<u8>, closeup: Frozen<Closeup> }

pub fn Relief.new(shapes: [Shape], base: Depth, panel: Panel) -> Relief {
  grid = Grid(panel)
  var layers = List.filled(base, List.filled(grid.columns * grid.rows, far))
  var closeup = Closeup(grid)
  var distances = List.filled(grid.columns * grid.rows, unreached)
  var fronts = List.filled(grid.columns * grid.rows, u8(0))
  for position, shape in shapes {
    (rings, reach) = (shape.rings(), shape.reach())
    tiles = measure(edit distances, shape, grid)
    closeup.add(shape, tiles, distances)
    for at in 0..distances.size {
      distance = replace(edit distances[at], unreached)
      if distance == unreached { continue }
      if distance < reach { fronts[at] = u8(position) }
      for layer in 0..layers.size {
        edit clearance = layers[layer][at]
        clearance = layered(clearance, rings, distance, layer)
      }
    }
  }

  shared = Frozen.of(closeup)
  var fields = List<Field>()
  for layer, clearances in take layers {
    fields.push(Field { clearances, layer, grid, closeup: shared })
    keep_border(edit fields[layer])
  }

  Relief { fields, fronts, closeup: shared }
}

// The positions of the shapes that show on the finished face, at the nodes inside one opening's
// folds.
pub fn Relief.showing(self, folds: [Loop], field: Field) -> List<Int> {
  var found = List<Int>()
  for span in nodes_after_crossings(folds, field.grid).chunks(2) {
    for at in span[0]..span[1] {
      // A fold is only traced to within a hair, so it can take in a node that has cloth.
      if field.clearances[at] <= 0 { found.push_unique(@fronts[at]) }
    }
  }

  found
}

pub fn Relief.owner(self, point: Point, slack: Size = 0) -> Int { @closeup.owner(point, slack) }

// A point's clearance in one layer, once a shape has been laid over what was there. `distance` is
// how far the point is from the shape's line.
fn layered(before: Int, rings: [Ring], distance: Int, layer: Depth) -> Int {
  // Inside the shape, a layer keeps its cloth unless the innermost ring there shows a lower one.
  claim every i, ring in rings {
    if distance < ring.reach and (every inner in 0..i { distance >= rings[inner].reach }) {
      (result > 0) == (ring.shows <= layer)
    }
  }

  // Outside the shape, nothing is cut or put back.
  claim if rings.all(ring => distance >= ring.reach) { (result > 0) == (before > 0) }

  var clearance = before
  for ring in reverse rings {
    inside = ring.reach - distance
    clearance = if ring.shows <= layer {
      max(clearance, inside)
    } else {
      min(clearance, 1 - inside)
    }
  }

  clearance
}

// A shape that leaves cloth in one layer leaves it in those below, so no cut is under other cloth.
pub proof fn openings_nest(
  above: Int,
  below: Int,
  rings: [Ring],
  distance: Int,
  upper: Depth,
  lower: Depth,
) {
  require upper <= lower and (above <= 0 or below > 0)
  claim if layered(above, rings, distance, upper) returns top {
    if layered(below, rings, distance, lower) returns bottom { top <= 0 or bottom > 0 }
  }

  if rings.find_where(ring => distance < ring.reach) is some(innermost) {
    prove distance < rings[innermost].reach
  }
}

fn keep_border(edit field: Field) {
  for row in 0..field.grid.rows {
    for column in 0..field.grid.columns {
      edit clearance = field.clearances[row * field.grid.columns + column]
      clearance = with_border(clearance, node(column, row), field.grid.panel)
    }
  }
}

fn with_border(clearance: Int, point: Point, panel: Panel) -> Int {
  max(clearance, border + 1 - panel.depth_of(point))
}
