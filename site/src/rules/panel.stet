// The size of the cloth.
import json { Json }
import ./geometry { Bounds, Point, mm }

pub const least_side = 60 * mm
pub const most_side = 500 * mm

pub type Extent = Int where least_side <= it <= most_side and it % mm == 0

pub data Panel { width: Extent, height: Extent }
pub Panel is Json

// A design has this size until she changes it, and so has one that was saved without a size.
pub const usual_panel = Panel { width: 240 * mm, height: 160 * mm }

pub fn Panel.middle(self) -> Point { Point { x: @width / 2, y: @height / 2 } }
pub fn Panel.has(self, point: Point) -> Bool { 0 <= point.x <= @width and 0 <= point.y <= @height }

// How many times the usual panel would have to grow to hold this one.
pub fn Panel.bulk(self) -> F64 {
  max(F64(@width) / F64(usual_panel.width), F64(@height) / F64(usual_panel.height))
}

// The nearest point that's on the panel.
pub fn Panel.nearest(self, point: Point) -> Point {
  claim @has(result)
  claim if @has(point) { result == point }

  Point { x: point.x.clamp(0, @width), y: point.y.clamp(0, @height) }
}

// How far a point is inside the nearest edge.
pub fn Panel.depth_of(self, point: Point) -> Int {
  min(min(point.x, @width - point.x), min(point.y, @height - point.y))
}

// As much of an offset as leaves a box on the panel.
pub fn Panel.limit(self, box: Bounds, offset: Point) -> Point {
  Point {
    x: max(-box.left, min(offset.x, @width - box.right)),
    y: max(-box.top, min(offset.y, @height - box.bottom)),
  }
}
