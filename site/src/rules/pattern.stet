// A design worked out as steps. Each cut is made, folded and sewn before the next is begun.
import ./cloth { Cloth }
import ./cuts {
  Cut, Edge, are_marked, cuts_for, go_downward, marks_small_pieces, measures_its_folds,
}
import ./design { Allowance, Design }
import ./edge { EdgePoint }
import ./flags { Flag, are_flagged, flags_for, is_flagged, is_well_named }
import ./geometry { Loop }
import ./necks { fall_short, is_narrow_neck }
import ./ordering { are_uncovered_in_time, has_each_once, shape_by_shape }
import ./panel { Panel }
import ./uncovering { uncovers }

pub type Act = cut | fold | sew
pub const steps_per_cut = 3

// Time is counted in hundredths of a step, so that a step can be shown partly done.
pub const ticks_per_step = 100
pub type Percent = Int where 0 <= it <= 100

pub data Step { cut: Size, act: Act }

pub fn step_at(number: Size) -> Step {
  Step { cut: number / steps_per_cut, act: Act.all[number % steps_per_cut] }
}

pub fn Step.number(self) -> Int { @cut * steps_per_cut + Int(@act) }

pub fn Step.done_by(self, time: Int) -> Percent {
  (time - @number() * ticks_per_step).clamp(0, 100)
}

// `cuts` is in the order that they're made.
pub type Pattern {
  pub readonly panel: Panel,
  pub readonly layer_count: Size,
  pub readonly allowance: Allowance,
  pub readonly cuts: List<Cut>,
  pub readonly flags: List<Flag>,
}
  // The base is never cut.
  claim @layer_count >= 2 and every cut in @cuts { cut.layer < @layer_count - 1 }
  // The scissors never have to pass through a layer above.
  claim are_uncovered_in_time(@cuts)
  // Every narrow place is marked on its cuts, and every mark is in a flag for that cut.
  claim every cut in @cuts { measures_its_folds(cut) }
  claim are_marked(@cuts, @allowance)
  claim every cut in @cuts { marks_small_pieces(cut, @allowance) }
  claim are_flagged(@flags, @cuts)
  // A flag is on the right layer's guide, and on no cut that has nothing marked.
  claim every flag in @flags { is_well_named(flag, @cuts) }
  claim every flag in @flags {
    every cut in flag.cuts { not @cuts[cut].marks.is_empty() }
  }
  // No flag names a width that would be enough.
  claim every flag in @flags {
    fall_short(flag.marks, @allowance) and flag.marks.has(flag.narrowest)
  }

pub fn Pattern.new(design: Design) -> Pattern {
  claim result.layer_count == design.layers.size and result.allowance == design.allowance

  // Either order has the same cuts, each once.
  claim if cuts_for(design) returns cuts {
    result.cuts.size == cuts.size
      and (every cut in cuts { result.cuts.has(cut) })
      and (every cut in result.cuts { cuts.has(cut) })
      and (design.order is :by_shape or result.cuts == cuts)
  }

  // Layer by layer, each is finished before any below it is cut.
  claim if design.order is :by_layer { go_downward(result.cuts) }

  cuts = cuts_for(design)
  by_layer = Pattern {
    panel: design.panel,
    layer_count: design.layers.size,
    allowance: design.allowance,
    flags: flags_for(cuts),
    cuts,
  }

  match design.order {
    :by_layer => by_layer
    :by_shape => by_layer.reordered(shape_by_shape(design.shapes, by_layer.cuts))
  }
}

// The flags keep their places in the list, since the guides are numbered by those.
fn Pattern.reordered(self, sequence: [Size]) -> Pattern {
  proved require has_each_once(sequence, @cuts.size)
  proved require every later in 0..sequence.size {
    every earlier in 0..later {
      not uncovers(@cuts[sequence[later]], @cuts[sequence[earlier]])
    }
  }

  claim result.layer_count == @layer_count and result.allowance == @allowance
  claim result.cuts.size == @cuts.size
  claim every i, position in sequence { result.cuts[i] == @cuts[position] }

  Pattern {
    ..self,
    cuts: sequence.map(position => @cuts[position]),
    flags: @flags.map(flag => flag.reordered(sequence)),
  }
}

// A layer's cuts, as they're numbered on its guide.
pub fn Pattern.cuts_in(self, layer: Int) -> List<Cut> {
  @cuts.filter(cut => cut.layer == layer).sorted_by(cut => cut.number)
}

// A design with its pattern. To have one shows that the design can be worked out.
pub type Worked { pub readonly design: Design, pub readonly pattern: Pattern }

pub fn Worked.new(design: Design) -> Worked { Worked { design, pattern: Pattern(design) } }

pub fn Pattern.step_count(self) -> Size { @cuts.size * steps_per_cut }
pub fn Pattern.end(self) -> Int { @step_count() * ticks_per_step }

// The flags to show before a step is taken.
pub fn Pattern.warnings(self, step: Step) -> List<Flag> {
  claim if step.act is :cut and step.cut < @cuts.size {
    every mark in @cuts[step.cut].marks { is_flagged(result, step.cut, mark) }
  }

  @flags.filter(flag => step.act is :cut and flag.cuts.has(step.cut))
}

pub fn Pattern.has_warnings(self, number: Size) -> Bool {
  // That's so just before the scissors begin a cut that has a mark.
  claim result
    == (number % 3 == 0 and number / 3 < @cuts.size and not @cuts[number / 3].marks.is_empty())

  not @warnings(step_at(number)).is_empty()
}

// No neck is let off. Whatever lies between its ends, there's a warning before its edge is cut.
pub proof fn no_neck_is_cut_unwarned(
  pattern: Pattern,
  cut: Size,
  other: Size,
  from: EdgePoint,
  to: EdgePoint,
) {
  require max(cut, other) < pattern.cuts.size
    and pattern.cuts[cut].layer == pattern.cuts[other].layer
  require pattern.cuts[cut].points.has(from) and pattern.cuts[other].points.has(to)
  require is_narrow_neck(from, to, 2 * pattern.allowance - 5)
  claim if pattern.warnings(Step { cut, act: :cut }) returns flags { not flags.is_empty() }
}

// The first flagged step after this one, or else the end of the work.
pub fn Pattern.next_stop(self, number: Size) -> Size {
  claim result <= @step_count()
  claim every passed in number + 1..result { not @has_warnings(passed) }
  claim result == @step_count() or (result > number and @has_warnings(result))

  for later in number + 1..@step_count() {
    if @has_warnings(later) { return later }
  }

  @step_count()
}

// How far a cut's edges have been turned under, or none if the scissors haven't finished it.
pub fn turned(cut: Size, time: Int) -> Percent? {
  if (Step { cut, act: :cut }).done_by(time) < 100 { return none }
  Step { cut, act: :fold }.done_by(time)
}

// An edge draws back from the cutting line to the fold as its hem rolls under.
pub fn edge_at(edge: Edge, turn: Percent) -> Loop {
  if turn == 100 { return edge.fold }
  List.filled_by(edge.fold.size, i => edge.cutting_line[i].toward(edge.fold[i], F64(turn) / 100.0))
}

pub fn Pattern.cloth(self, layer: Size, time: Int) -> Cloth {
  // Every edge that has been folded in the layer is there.
  claim every position, cut in @cuts {
    if cut.layer == layer and time >= position * 300 + 200 {
      every edge in cut.edges { result.holes.has(edge.fold) }
    }
  }

  Cloth { holes: List.filled_by(@cuts.size, cut => @holes(cut, layer, time)).flatten() }
}

fn Pattern.holes(self, cut: Size, layer: Size, time: Int) -> List<Loop> {
  require cut < @cuts.size

  // A cut opens nothing until the scissors have finished it, and once it's folded, just its folds.
  claim if @cuts[cut].layer != layer or time < cut * 300 + 100 { result.is_empty() }
  claim if @cuts[cut].layer == layer and time >= cut * 300 + 200 {
    result == @cuts[cut].edges.map(edge => edge.fold)
  }

  if @cuts[cut].layer != layer { return [] }
  turn = turned(cut, time) else return []
  @cuts[cut].edges.map(edge => edge_at(edge, turn))
}

// Nothing that happens during a step changes any layer but the one that its cut is in.
pub proof fn a_step_changes_only_its_layer(
  pattern: Pattern,
  number: Size,
  part: Percent,
  layer: Size,
) {
  require number < pattern.cuts.size * 3 and pattern.cuts[number / 3].layer != layer
  claim if pattern.cloth(layer, number * 100) returns before {
    if pattern.cloth(layer, number * 100 + part) returns after { after == before }
  }
}

pub fn Pattern.stack(self, time: Int) -> List<Cloth> {
  claim result.size == @layer_count
  claim every layer, each in result {
    if @cloth(layer, time) returns own { each == own }
  }

  // The base stays whole, so some cloth shows at every point. Before the first step, all are whole.
  claim result[@layer_count - 1].holes.is_empty()
  claim if time <= 0 {
    every cloth in result { cloth.holes.is_empty() }
  }

  List.filled_by(@layer_count, layer => @cloth(layer, time))
}

// The last time, up to this one, at which a layer was being worked. The layer looks the same then,
// so it needn't be drawn again while the others are.
pub fn Pattern.time_for(self, layer: Size, time: Size) -> Int {
  // Each of the layer's cuts, folds and seams is just as far along.
  claim every position, cut in @cuts {
    every act: Act {
      step = Step { cut: position, act }
      if cut.layer == layer { step.done_by(result) == step.done_by(time) }
    }
  }

  ticks_per_cut = steps_per_cut * ticks_per_step
  begun = @cuts[..min(time.ceil_div(ticks_per_cut), @cuts.size)]
  last = begun.find_last_where(cut => cut.layer == layer) else return 0
  min(time, (last + 1) * ticks_per_cut)
}

// The face draws each layer at its own time, and so has the cloth that's really there.
pub proof fn the_face_has_the_cloth_that_remains(pattern: Pattern, layer: Size, time: Size) {
  claim if pattern.cloth(layer, pattern.time_for(layer, time)) returns drawn {
    if pattern.cloth(layer, time) returns remaining { drawn == remaining }
  }
}

// How many steps at the start are the same in both patterns, and so needn't be done again.
pub fn Pattern.steps_shared(self, other: Pattern) -> Size {
  claim result <= @step_count() and result <= other.step_count()
  claim every cut in 0..result / steps_per_cut { are_alike(@cuts[cut], other.cuts[cut]) }
  claim result % steps_per_cut == 0
  claim result == min(@step_count(), other.step_count())
    or not are_alike(@cuts[result / steps_per_cut], other.cuts[result / steps_per_cut])

  var shared = 0
  while shared < min(@cuts.size, other.cuts.size) and are_alike(@cuts[shared], other.cuts[shared]) {
    shared += 1
  }

  shared * steps_per_cut
}

fn are_alike(cut: Cut, other: Cut) -> Bool { cut.layer == other.layer and cut.edges == other.edges }
