// Finds each layer's folded edges, and the shapes that make them. That's most of the work in an
// edit, so the page runs this module as Wasm.
import ./contour
import ./field { Field, Relief }
import ./geometry { Loop }
import ./panel { Panel }
import ./shape { Depth, Shape }

// One closed edge. `opener` is the position of the shape whose opening it bounds, and `makers` has
// for each point the id of the shape that puts the edge there. An opening's rim has in `reveals`
// the ids of the shapes that show in it.
pub data Fold { opener: Int, points: Loop, makers: List<Int>, is_island: Bool, reveals: List<Int> }

// A traced point is within this of the true edge.
const slack = 5

// The folds of each layer above the base.
export fn folds_by_layer(shapes: [Shape], base: Depth, panel: Panel) -> List<List<Fold>> {
  relief = Relief(shapes, base, panel)
  relief.fields.map(field => folds_in(field, relief, shapes))
}

fn folds_in(field: Field, relief: Relief, shapes: [Shape]) -> List<Fold> {
  var folds = List<Fold>()
  for opening in contour.openings(field) {
    opener = relief.owner(opening.inside)
    loops = [opening.rim] + opening.islands
    for i, points in loops {
      makers = points.map(point => shapes[relief.owner(point, slack: slack)].id)
      showing = if i == 0 { relief.showing(loops, field) } else { List<Int>() }
      reveals = showing.map(position => shapes[position].id)
      folds.push(Fold { opener, points, makers, is_island: i > 0, reveals })
    }
  }

  folds
}
