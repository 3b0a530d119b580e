// A mark shows a place that's too narrow to hem, and gives its width.
import ./edge { EdgePoint }
import ./geometry { Point }

// What lies between two edges. A strip of cloth needs room to hide a hem from each side, and a
// channel has to hold enough cloth to make them.
pub type Side = strip | channel

pub type Mark = line(LineMark) | circle(CircleMark)

// A line across a narrow place, from one edge to the other.
pub data LineMark { from: EdgePoint, to: EdgePoint, side: Side, width: Size }

// The largest circle in a small island or hole. `anchor` is a point of that piece's fold, and
// `shapes` has the ids of two shapes that make the fold, or of one twice.
pub data CircleMark {
  center: Point,
  anchor: EdgePoint,
  shapes: (Int, Int),
  side: Side,
  width: Size,
}

pub fn Mark.side(self) -> Side {
  match self {
    :line(line) => line.side
    :circle(circle) => circle.side
  }
}

pub fn Mark.width(self) -> Size {
  match self {
    :line(line) => line.width
    :circle(circle) => circle.width
  }
}

// A point of the fold that the mark belongs to.
pub fn Mark.anchor(self) -> read EdgePoint {
  match self {
    :line(line) => line.from
    :circle(circle) => circle.anchor
  }
}

// The ids of the shapes on its two sides.
pub fn Mark.shapes(self) -> (Int, Int) {
  match self {
    :line(line) => (line.from.shape, line.to.shape)
    :circle(circle) => circle.shapes
  }
}

pub fn Mark.middle(self) -> Point {
  match self {
    :line(line) => line.from.just_inside().toward(line.to.just_inside(), 0.5)
    :circle(circle) => circle.center
  }
}

// The way across the place, in which to take a section.
pub fn Mark.direction(self) -> Point {
  match self {
    :line(line) => line.direction()
    :circle(circle) => circle.anchor.toward_cloth()
  }
}

// The way across that is square to both edges. The line between the two points can be well off
// that, but at a corner it's the only one that shows the width.
fn LineMark.direction(self) -> Point {
  if @from.is_corner() or @to.is_corner() { return @to.just_inside().minus(@from.just_inside()) }
  @from.after.minus(@from.before).minus(@to.after.minus(@to.before)).turned()
}

pub fn LineMark.squared_length(self) -> Int { @from.at.squared_distance(@to.at) }
