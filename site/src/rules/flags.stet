// Gathers the marks into flags, one for each thing that the artisan would have to change.
import ./cuts { Cut }
import ./marks { Mark, Side }
import ./shape { Depth }

// `shapes` has the ids of the shapes on the two sides, which may be the same one.
pub data Cause { layer: Depth, side: Side, shapes: (Int, Int) }

// `cuts` has the position of each cut that makes an edge of the narrow place, from the first.
pub data Flag { cause: Cause, cuts: List<Int>, marks: List<Mark>, narrowest: Mark }

pub spec fn is_flagged(flags: [Flag], cut: Int, mark: Mark) -> Bool {
  any flag in flags { flag.cuts.has(cut) and flag.marks.has(mark) }
}

pub spec fn are_flagged(flags: [Flag], cuts: [Cut]) -> Bool {
  every position, cut in cuts {
    every mark in cut.marks { is_flagged(flags, position, mark) }
  }
}

// A flag names the layer of each of its cuts, the side of each of its marks, and their least width.
pub spec fn is_well_named(flag: Flag, cuts: [Cut]) -> Bool {
  (every cut in flag.cuts { 0 <= cut < cuts.size and cuts[cut].layer == flag.cause.layer })
    and every mark in flag.marks {
      mark.side() == flag.cause.side and flag.narrowest.width() <= mark.width()
    }
}

// The flags come in the order of their first cuts.
pub fn flags_for(cuts: [Cut]) -> List<Flag> {
  claim are_flagged(result, cuts)
  claim every flag in result { is_well_named(flag, cuts) }
  claim every flag in result {
    every cut in flag.cuts { not cuts[cut].marks.is_empty() }
  }

  claim every flag in result {
    flag.marks.has(flag.narrowest)
      and every mark in flag.marks { cuts.any(cut => cut.marks.has(mark)) }
  }

  var flags = List<Flag>()
  for position, cut in cuts {
    for mark in cut.marks { add(edit flags, cut.layer, position, mark) }
  }

  flags
}

fn add(edit flags: List<Flag>, layer: Depth, cut: Int, mark: Mark) {
  claim is_flagged(flags, cut, mark)
  claim every position: Int {
    every other: Mark {
      if is_flagged(old flags, position, other) { is_flagged(flags, position, other) }
    }
  }

  (from, to) = mark.shapes()
  cause = Cause { layer, side: mark.side(), shapes: (min(from, to), max(from, to)) }
  at = flags.find_where(flag => flag.cause == cause) else {
    flags.push(Flag { cause, cuts: [cut], marks: [mark], narrowest: mark })
    return
  }

  edit flag = flags[at]
  flag.cuts.push_unique(cut)
  flag.marks.push(mark)
  if mark.width() < flag.narrowest.width() { flag.narrowest = mark }
}

// The mark to point at, which is halfway along the longest stretch that is about the narrowest.
// The very narrowest of a straight strip may be at its end, where there's least to see.
pub fn worst_spot(marks: [Mark]) -> Mark? {
  least = try marks.map(mark => mark.width()).min()
  var stretches = List<List<Mark>>()
  for mark in marks {
    if mark.width() > least + 4 { continue }
    if edit stretches.last() is some(stretch)
        and stretch[stretch.size - 1].anchor().is_beside(mark.anchor()) {
      stretch.push(mark)
    } else {
      stretches.push([mark])
    }
  }

  longest = try stretches.max_by(stretch => stretch.size)
  longest[longest.size / 2]
}

// The same flag, once the cuts at these positions have been put in this order.
pub fn Flag.reordered(self, sequence: [Size]) -> Flag {
  claim result == Flag { ..self, cuts: result.cuts }
  claim every cut: Int {
    result.cuts.has(cut) == (0 <= cut < sequence.size and @cuts.has(sequence[cut]))
  }

  cuts = List.filled_by(sequence.size, i => i).filter(i => @cuts.has(sequence[i]))
  Flag { ..self, cuts }
}

pub fn Flag.spot(self) -> Mark { worst_spot(@marks) else panic("a flag has a mark") }

pub fn Flag.shape_ids(self) -> List<Int> {
  (first, second) = @cause.shapes
  if first == second { [first] } else { [first, second] }
}
