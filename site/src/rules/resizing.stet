// What a change of the panel's size does to a shape.
import ./geometry { Point }
import ./panel { Extent, Panel }
import ./shape { Shape, Spacing }

pub table Fit | label: Str {
  keep        | "Keep the drawing's size"
  scale       | "Scale the drawing"
}

pub data Resizing { from: Panel, to: Panel, fit: Fit }

// Why the shape of this name can't go on the new panel.
pub type Obstacle = off_panel(name: Text) | spacing(name: Text, length: Int)

// A length is multiplied by the first of these, and divided by the second.
fn Resizing.factor(self) -> (Extent, Extent) {
  // To scale, it's the largest by which the old panel fits on the new one.
  claim if @fit is :scale {
    spec (across, down) = (
      @from.width * result.0 - @to.width * result.1,
      @from.height * result.0 - @to.height * result.1,
    )
    max(across, down) == 0
  } else {
    result.0 == result.1
  }

  match @fit {
    :keep => (@from.width, @from.width)
    :scale if @to.width * @from.height <= @to.height * @from.width => (@to.width, @from.width)
    :scale => (@to.height, @from.height)
  }
}

// Both sides of the middle are rounded alike, so that what was symmetrical stays so.
fn Resizing.length(self, length: Int) -> Int {
  claim if @factor() returns (times, by) { -by <= 2 * (result * by - length * times) <= by }

  (over, under) = @factor()
  size = (2 * length.abs() * over + under) / (2 * under)
  if length < 0 { -size } else { size }
}

fn Resizing.point(self, point: Point) -> Point {
  offset = point.minus(@from.middle())
  @to.middle().plus(Point { x: @length(offset.x), y: @length(offset.y) })
}

// A shape with one copy is no row. She can't see its spacing, so that mustn't get in her way.
fn Resizing.spacing(self, shape: Shape) -> Int {
  if shape.repeats == 1 { shape.spacing } else { @length(shape.spacing) }
}

pub fn Resizing.shape(self, shape: Shape) -> Shape {
  claim if succeeds { result.is_on(@to) and is_same_but_for_place(result, shape) }

  points = shape.points.map(point => @point(point))
  if not points.all(point => @to.has(point)) { fail Obstacle.off_panel(shape.name) }
  spacing = Spacing.of(@spacing(shape)) else fail Obstacle.spacing(shape.name, @spacing(shape))
  Shape { ..shape, points, spacing }
}

// Keeping the drawing's size moves each point just as the middle moves.
pub proof fn keeping_moves_with_the_middle(from: Panel, to: Panel, shape: Shape) {
  spec across = (to.width - from.width) / 2
  spec down = (to.height - from.height) / 2
  claim if (Resizing { from, to, fit: :keep }).shape(shape) returns moved {
    moved.spacing == shape.spacing and every i, point in shape.points {
      moved.points[i].x == point.x + across and moved.points[i].y == point.y + down
    }
  }
}

// Scaling never puts a point off the panel.
pub proof fn scaling_keeps_points_on_the_panel(from: Panel, to: Panel, point: Point) {
  require from.has(point)
  claim if (Resizing { from, to, fit: :scale }).point(point) returns scaled { to.has(scaled) }

  resizing = Resizing { from, to, fit: :scale }
  (over, under) = resizing.factor()
  offset = point.minus(from.middle())
  stays_within(offset.x, resizing.length(offset.x), from.width / 2, to.width / 2, over, under)
  stays_within(offset.y, resizing.length(offset.y), from.height / 2, to.height / 2, over, under)
}

proof fn stays_within(before: Int, after: Int, half: Int, new_half: Int, over: Int, under: Int) {
  require over > 0 and under > 0 and -half <= before <= half and half * over <= new_half * under
  require -under <= 2 * (after * under - before * over) <= under
  claim -new_half <= after <= new_half
}

// Only the places of its points and a row's spacing may differ, and so no width does.
pub spec fn is_same_but_for_place(after: Shape, before: Shape) -> Bool {
  after.points.size == before.points.size
    and after == Shape { ..before, points: after.points, spacing: after.spacing }
}
