// Puts the cuts in order to finish one shape at a time. Shapes that run together share their cuts,
// so a shape may need some that are named for a later one.
import ./cuts { Cut, go_downward }
import ./shape { Shape }
import ./uncovering { uncovers }

// No cut is made under cloth that's still to be cut away.
pub spec fn are_uncovered_in_time(cuts: [Cut]) -> Bool {
  every later in 0..cuts.size {
    every earlier in 0..later { not uncovers(cuts[later], cuts[earlier]) }
  }
}

// Takes the cuts layer by layer, and returns their positions in the order that they're to be made.
pub fn shape_by_shape(shapes: [Shape], cuts: [Cut]) -> List<Size> {
  proved require go_downward(cuts)

  ids = shapes.map(shape => shape.id).filter(id => cuts.any(cut => cut.shape == id))
  turns = brought_forward(cuts.map(cut => own_turn(cut, ids)), cuts)
  List<Size>.filled_by(cuts.size, i => i).sorted_by(i => (turns[i], i))
}

// Each shape that has a cut of its own has a turn. This is the first whose shape the cut is part
// of.
fn own_turn(cut: Cut, ids: [Int]) -> Int {
  ids.find_where(id => cut.shape == id or cut.follows(id)) else panic("a cut's shape has a turn")
}

// Each cut takes the turn of the first that it uncovers, if that's before its own.
fn brought_forward(own: [Int], cuts: [Cut]) -> List<Int> {
  var turns = own.list()
  for upper in reverse 0..cuts.size {
    for lower in upper + 1..cuts.size {
      if turns[lower] < turns[upper] and uncovers(cuts[upper], cuts[lower]) {
        turns[upper] = turns[lower]
      }
    }
  }

  turns
}
