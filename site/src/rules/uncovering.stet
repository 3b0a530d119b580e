// Finds which cuts lie over which. A cut can't be reached until those over it have been made.
import ./cuts { Cut, Edge }
import ./geometry { Loop, Point, crossing }

// This many points of an edge cover about 4 mm.
const stretch = 8

// Points all along some cutting lines, from the top of the panel down. Each is the farthest from
// the fold in its stretch, so that it isn't taken to be in an opening that only touches its own.
pub fn soundings(edges: [Edge]) -> List<Point> {
  var found = List<Point>()
  for edge in edges {
    for start in 0..edge.fold.size by stretch {
      var farthest = start
      for i in start + 1..min(start + stretch, edge.fold.size) {
        if hem(edge, i) > hem(edge, farthest) { farthest = i }
      }

      found.push(edge.cutting_line[farthest])
    }
  }

  found.sort_by_int(point => point.y)
  found
}

fn hem(edge: Edge, at: Size) -> Int { edge.fold[at].squared_distance(edge.cutting_line[at]) }

// Whether one cut takes away cloth that lies over the other's line.
pub fn uncovers(upper: Cut, lower: Cut) -> Bool {
  claim if result { upper.layer < lower.layer }

  upper.layer < lower.layer and opens_any(upper.edges, lower.soundings)
}

// A point is in an opening if an odd number of folds surround it.
fn opens_any(edges: [Edge], points: [Point]) -> Bool {
  var are_open = List.filled(points.size, false)
  for edge in edges { flip_inside(edge.fold, points, edit are_open) }
  are_open.has(true)
}

// The points go from the top down, so once round the loop meets each just where it's level with it.
fn flip_inside(fold: Loop, points: [Point], edit are_open: List<Bool>) {
  var from = fold.last() else return
  var above = points.partition_point(point => point.y < from.y)
  for to in fold {
    start = above
    while above < points.size and points[above].y < to.y { above += 1 }
    while above > 0 and points[above - 1].y >= to.y { above -= 1 }
    for i in min(start, above)..max(start, above) {
      x = crossing(from, to, points[i].y) else panic("the step passes this point's level")
      if x <= points[i].x { are_open[i] = not are_open[i] }
    }

    from = to
  }
}
