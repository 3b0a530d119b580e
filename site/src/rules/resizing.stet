// What a change of the panel's size does to a shape.
import ./geometry { Point }
import ./panel { Extent, Panel }
import ./shape { Shape, Spacing }

pub table Fit | label: Str {
  keep        | "Keep the drawing's size"
  scale       | "Scale the drawing"
}

pub data Resizing { from: Panel, to: Panel, fit: Fit }

// Why the shape of this name can't go on the new panel.
pub type Obstacle = off_panel(name: Text) | spacing(name: Text, length: Int)

// A length is multiplied by the first of these, and divided by the second.
fn Resizing.factor(self) -> (Extent, Extent) {
  match @fit {
    :keep => (@from.width, @from.width)
    :scale if @to.width * @from.height <= @to.height * @from.width => (@to.width, @from.width)
    :scale => (@to.height, @from.height)
  }
}

// Both sides of the middle are rounded alike, so that what was symmetrical stays so.
fn Resizing.length(self, length: Int) -> Int {
  (over, under) = @factor()
  size = (2 * length.abs() * over + under) / (2 * under)
  if length < 0 { -size } else { size }
}

fn Resizing.point(self, point: Point) -> Point {
  offset = point.minus(@from.middle())
  @to.middle().plus(Point { x: @length(offset.x), y: @length(offset.y) })
}

// A shape with one copy is no row. She can't see its spacing, so that mustn't get in her way.
fn Resizing.spacing(self, shape: Shape) -> Int {
  if shape.repeats == 1 { shape.spacing } else { @length(shape.spacing) }
}

pub fn Resizing.shape(self, shape: Shape) -> Shape {
  claim if succeeds { result.is_on(@to) and is_same_but_for_place(result, shape) }

  points = shape.points.map(point => @point(point))
  if not points.all(point => @to.has(point)) { fail Obstacle.off_panel(shape.name) }
  spacing = Spacing.of(@spacing(shape)) else fail Obstacle.spacing(shape.name, @spacing(shape))
  Shape { ..shape, points, spacing }
}

// Only the places of its points and a row's spacing may differ, and so no width does.
pub spec fn is_same_but_for_place(after: Shape, before: Shape) -> Bool {
  after.points.size == before.points.size
    and after == Shape { ..before, points: after.points, spacing: after.spacing }
}
