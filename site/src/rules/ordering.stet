// Puts the cuts in order to finish one shape at a time. Shapes that run together share their cuts,
// so a shape may need some that are named for a later one.
import ./cuts { Cut, go_downward }
import ./shape { Shape }
import ./uncovering { uncovers }

// No cut is made under cloth that's still to be cut away.
pub spec fn are_uncovered_in_time(cuts: [Cut]) -> Bool {
  every later in 0..cuts.size {
    every earlier in 0..later { not uncovers(cuts[later], cuts[earlier]) }
  }
}

// Each of `count` positions is there just once.
pub spec fn has_each_once(sequence: [Size], count: Int) -> Bool {
  sequence.size == count
    and (every position in sequence { position < count })
    and (every position in 0..count { sequence.has(position) })
    and every later in 0..count {
      every earlier in 0..later { sequence[earlier] != sequence[later] }
    }
}

// Takes the cuts layer by layer, and returns their positions in the order that they're to be made.
pub fn shape_by_shape(shapes: [Shape], cuts: [Cut]) -> List<Size> {
  proved require go_downward(cuts)
  claim has_each_once(result, cuts.size)
  claim every later in 0..result.size {
    every earlier in 0..later { not uncovers(cuts[result[later]], cuts[result[earlier]]) }
  }

  in_turn(brought_forward(cuts.map(cut => own_turn(cut, shapes)), cuts))
}

// The positions in the order of their turns. Those with the same turn stay in order.
fn in_turn(turns: [Int]) -> List<Size> {
  claim has_each_once(result, turns.size)
  claim every later in 0..result.size {
    every earlier in 0..later {
      (first, second) = (result[earlier], result[later])
      turns[first] < turns[second] or (turns[first] == turns[second] and first < second)
    }
  }

  List<Size>.filled_by(turns.size, i => i).sorted_by(i => (turns[i], i))
}

// Every shape has a turn. This is that of the first which can't be finished without the cut.
fn own_turn(cut: Cut, shapes: [Shape]) -> Int {
  // No shape waits past its turn for a cut that opens a place where it shows.
  claim every turn, shape in shapes {
    if cut.reveals.has(shape.id) { result <= turn }
  }

  shapes.find_where(
    shape => cut.shape == shape.id or cut.reveals.has(shape.id) or cut.follows(shape.id)
  ) else panic("a cut's shape has a turn")
}

// Each cut takes the turn of the first that it uncovers, if that's before its own.
fn brought_forward(own: [Int], cuts: [Cut]) -> List<Int> {
  proved require own.size == cuts.size and go_downward(cuts)
  claim result.size == cuts.size
  claim every upper, cut in cuts {
    every lower, other in cuts {
      if uncovers(cut, other) { result[upper] <= result[lower] }
    }
  }

  // No cut is put off, and none comes early but to uncover another in the same turn.
  claim every upper, cut in cuts {
    result[upper] <= own[upper]
      and (result[upper] == own[upper]
        or any lower, other in cuts { uncovers(cut, other) and result[lower] == result[upper] })
  }

  var turns = own.list()
  for upper in reverse 0..cuts.size {
    invariant every i in 0..upper { turns[i] == own[i] }

    for lower in upper + 1..cuts.size {
      invariant turns[upper] <= own[upper]

      if turns[lower] < turns[upper] and uncovers(cuts[upper], cuts[lower]) {
        turns[upper] = turns[lower]
      }
    }
  }

  turns
}
