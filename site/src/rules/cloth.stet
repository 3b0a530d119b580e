// What is left of each layer, and which of them shows.
import ./geometry { Loop, Point, surrounds }

// One layer as it lies now. A loop inside another is an island, so the cloth is wherever an even
// number of loops surround a point. That's SVG's "evenodd" rule, by which the face is drawn.
pub data Cloth { holes: List<Loop> }

pub fn Cloth.covers(self, point: Point) -> Bool {
  @holes.count(hole => surrounds(hole, point)) % 2 == 0
}

// The layer whose color shows at a point. The stack goes from the top down.
pub fn topmost(stack: [Cloth], point: Point) -> Size? {
  claim if result is some(layer) {
    layer < stack.size
      and stack[layer].covers(point)
      and every above in 0..layer { not stack[above].covers(point) }
  } else {
    every cloth in stack { not cloth.covers(point) }
  }

  for layer, cloth in stack {
    if cloth.covers(point) { return layer }
  }

  none
}
