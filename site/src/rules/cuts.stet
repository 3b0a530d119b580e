// Turns a design into its cuts. One cut is all that one shape opens in one layer.
import ./design { Allowance, Design }
import ./edge { EdgePoint, Survey, TracedLoop }
import ./geometry { Loop, Point }
import ./marks { Mark }
import ./narrows { limit_for, marks_along }
import ./necks { fall_short, has_room_or_mark, is_point_of, lines_among, marks_every_neck }
import ./scissors { cutting_point }
import ./shape { Depth }
import ./small_pieces { with_small_pieces }
import ./tracing { Fold, folds_by_layer }
import ./uncovering { soundings }

// One closed edge, as it is folded and as it is first cut. The two loops match point for point.
pub data Edge { fold: Loop, cutting_line: Loop, is_island: Bool }

// `shape` is a shape's id, and `number` the cut's on its layer's guide. `points` has those of all
// the folds, and `marks` the narrow places that start from them. `soundings` has a few points of
// the cutting lines, to tell what lies over it. `reveals` has the ids of the shapes that show in
// its openings, on the finished face.
pub data Cut {
  layer: Depth,
  shape: Int,
  number: Int,
  points: List<EdgePoint>,
  edges: List<Edge>,
  marks: List<Mark>,
  soundings: List<Point>,
  reveals: List<Int>,
}

// Whether the shape with this id puts any of the cut's edges where they are.
pub fn Cut.follows(self, shape: Int) -> Bool { @points.any(point => point.shape == shape) }

// A cut, before the edges have been measured against the others in their layer.
data Tracing { shape: Int, loops: List<TracedLoop>, reveals: List<Int> = [] }

fn Tracing.points(self) -> List<EdgePoint> { @loops.flat_map(traced => traced.points) }

// Every narrow place between two edges of a layer is marked on the cut that makes each of them.
pub spec fn are_marked(cuts: [Cut], allowance: Allowance) -> Bool {
  every cut in cuts {
    every other in cuts {
      if other.layer == cut.layer {
        marks_every_neck(lines_among(cut.marks), cut.points, other.points, 2 * allowance - 5)
      }
    }
  }
}

// Each island and hole that a cut makes is marked on it, unless it has room for a circle of two
// allowances, less a tenth of a millimetre.
pub spec fn marks_small_pieces(cut: Cut, allowance: Allowance) -> Bool {
  every edge in cut.edges {
    has_room_or_mark(edge.fold, edge.is_island, cut.marks, 2 * allowance - 10)
  }
}

// The points that were measured are those of the folds that the face and the guide show.
pub spec fn measures_its_folds(cut: Cut) -> Bool {
  every edge in cut.edges {
    every index in 0..edge.fold.size {
      any point in cut.points { is_point_of(point, edge.fold, index) }
    }
  }
}

pub spec fn go_downward(cuts: [Cut]) -> Bool {
  every later in 0..cuts.size {
    every earlier in 0..later { cuts[earlier].layer <= cuts[later].layer }
  }
}

// The cuts layer by layer: from the top down, and within a layer in the order of their shapes.
pub fn cuts_for(design: Design) -> List<Cut> {
  claim go_downward(result)
  claim every cut in result { measures_its_folds(cut) }
  claim are_marked(result, design.allowance)
  claim every cut in result { marks_small_pieces(cut, design.allowance) }
  claim every cut in result { cut.layer < design.base() }
  claim every cut in result { fall_short(cut.marks, design.allowance) }

  folds = folds_by_layer(design.shapes, design.base(), design.panel)
  var cuts = List<Cut>()
  for layer in 0..design.base() {
    cuts += measured(by_opener(design, folds[layer]), layer, design.allowance)
  }

  cuts
}

// Gathers a layer's folds by the shape whose opening they bound.
fn by_opener(design: Design, folds: [Fold]) -> List<Tracing> {
  var tracings = design.shapes.map(shape => Tracing { shape: shape.id, loops: [] })
  for fold in folds {
    edit tracing = tracings[fold.opener]
    tracing.loops.push(TracedLoop(fold.points, fold.makers, fold.is_island))
    for id in fold.reveals { tracing.reveals.push_unique(id) }
  }

  tracings.retain(tracing => not tracing.loops.is_empty())
  tracings
}

fn measured(tracings: [Tracing], layer: Depth, allowance: Allowance) -> List<Cut> {
  claim every cut in result { cut.layer == layer and measures_its_folds(cut) }
  claim every i, cut in result { cut.number == i + 1 }
  claim are_marked(result, allowance)
  claim every cut in result { marks_small_pieces(cut, allowance) }
  claim every cut in result { fall_short(cut.marks, allowance) }

  survey = Survey(tracings.flat_map(tracing => tracing.points()))
  List.filled_by(tracings.size, i => cut_along(tracings[i], layer, i + 1, survey, allowance))
}

fn cut_along(
  tracing: Tracing,
  layer: Depth,
  number: Int,
  survey: Survey,
  allowance: Allowance,
) -> Cut {
  claim result.layer == layer and result.number == number and result.points == tracing.points()
  claim measures_its_folds(result)
  claim marks_every_neck(lines_among(result.marks), result.points, survey.points, 2 * allowance - 5)
  claim marks_small_pieces(result, allowance)
  claim fall_short(result.marks, allowance)

  (points, limit) = (tracing.points(), limit_for(allowance))
  edges = tracing.loops.map(traced => Edge {
    fold: traced.fold,
    cutting_line: traced.points.map(point => cutting_point(point, survey, allowance)),
    is_island: traced.is_island,
  })

  marks = with_small_pieces(marks_along(points, survey, limit), tracing.loops, limit)
  Cut {
    layer,
    shape: tracing.shape,
    number,
    points,
    soundings: soundings(edges),
    edges,
    marks,
    reveals: tracing.reveals,
  }
}
