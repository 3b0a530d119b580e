import ./cloth { Cloth, topmost }
import ./design { Design }
import ./drawing { Drawing, compass, spot_at }
import ./flags { Flag }
import ./geometry { Point, bounds, crossings }
import ./helpers { at, box, by_shape, channel, design_of, named, run_together, stroke, two_windows }
import ./pattern { Pattern }
import ./samples { Sample }
import ./shape { Depth, most_layers }
import ./tangles

fn listed(design: Design) -> Text {
  Pattern(design).cuts
    .map(cut => "{design.shape(cut.shape)?.name else ""} {cut.layer + 1}")
    .join(", ")
}

fn listed_by_shape(shapes: [Shape]) -> Text { listed(by_shape(design_of(shapes))) }

test "each shape is finished before the next in the list" {
  var design = by_shape(two_windows())
  expect listed(two_windows()) == "Left 1, Right 1, Left 2, Right 2, Right 3"
  expect listed(design) == "Left 1, Left 2, Right 1, Right 2, Right 3"
  design.raise(1, 1)
  expect listed(design) == "Right 1, Right 2, Right 3, Left 1, Left 2"
  expect listed_by_shape([]) == ""
}

test "a later shape's cut comes early if it uncovers an earlier one's, and no other does" {
  expect listed(run_together()) == "Near 1, Bar 1, Deep 2"
  expect listed(by_shape(run_together())) == "Bar 1, Deep 2, Near 1"
}

test "a cut that comes early has all its copies uncovered first, and leaves its deeper cuts" {
  // The second Bar runs into Cap. Only the first runs into Deep, which is black.
  bars = Shape { ..box(50, 30, 70, 60, 2), name: "Bars", repeats: 2, spacing: 6000 }
  expect listed_by_shape([
    named("Deep", box(20, 40, 60, 80, 3)),
    named("Apart", box(180, 20, 200, 40, 1)),
    bars,
    named("Cap", box(120, 20, 150, 40, 1)),
    named("Pit", box(114, 48, 126, 56, 3)),
  ]) == "Bars 1, Cap 1, Bars 2, Deep 3, Apart 1, Pit 3"
}

test "a shape is finished down to its deepest cloth, though that's opened by another's cut" {
  // Fin starts above the green of Body, and below the top of its channel.
  expect listed_by_shape([
    named("Body", box(20, 40, 60, 80, 2, channels: [channel(8, 1)])),
    named("Slit", box(100, 20, 110, 60, 1)),
    named("Fin", box(35, 36, 45, 50, 2)),
  ]) == "Body 1, Fin 2, Slit 1"
}

test "a shape with no cut of its own has a turn too" {
  expect listed_by_shape([
    named("Joined", box(20, 40, 60, 80, 1)),
    named("Apart", box(120, 20, 140, 40, 1)),
    named("Bar", box(50, 20, 90, 60, 1)),
  ]) == "Bar 1, Apart 1"
}

test "a shape that's hidden brings no cut forward, though it has the color of what covers it" {
  expect listed_by_shape([
    named("Hidden", box(50, 50, 60, 60, 2)),
    named("Bar", box(20, 120, 60, 130, 1)),
    named("Cover", box(40, 40, 120, 80, 2)),
  ]) == "Bar 1, Cover 1, Cover 2"
}

fn slits() -> Shape {
  slit = stroke([at(20, 120), at(20, 145)], 4, 2, channels: [channel(3, 1)])
  Shape { ..slit, name: "Slits", repeats: 12, spacing: 1500 }
}

fn rim(left: F64, right: F64, width: F64, fill: Depth) -> Shape {
  corners: List<Point> = [at(left, 40), at(right, 40), at(right, 80), at(left, 80), at(left, 40)]
  named("Rim", stroke(corners, width, fill))
}

fn is_green(shapes: [Shape], point: Point, steps: Int) -> Bool {
  topmost(Pattern(by_shape(design_of(shapes))).stack(steps * 100), point) == 2
}

test "a fish is finished first, though a later rim covers the edge of its fill" {
  fish = named("Fish", box(40, 40, 120, 80, 2, channels: [channel(8, 1)]))
  shapes = [fish, slits(), rim(40, 120, 4, 3)]
  expect listed_by_shape(shapes) == "Fish 1, Rim 2, Slits 1, Slits 2, Rim 3"
  expect is_green(shapes, at(80, 60), 6)
}

test "a copy is finished with its shape, though a later rim covers its edge" {
  windows = Shape { ..box(40, 40, 80, 80, 2), name: "Win", repeats: 2, spacing: 8000 }
  shapes = [windows, named("Bar", box(20, 120, 60, 130, 1)), rim(120, 160, 6, 2)]
  expect listed_by_shape(shapes) == "Win 1, Rim 1, Win 2, Rim 2, Bar 1"
  expect is_green(shapes, at(140, 60), 12)
}

test "a fish is finished first, though its cuts are named for its fin" {
  shapes = [named("Fish", box(40, 60, 120, 100, 2)), slits(), named("Fin", box(70, 50, 90, 70, 2))]
  expect listed_by_shape(shapes) == "Fin 1, Fin 2, Slits 1, Slits 2"
  expect is_green(shapes, at(60, 80), 6)
}

test "a ground doesn't wait for a spot that hides it" {
  spot = named("Spot", stroke([at(80, 60)], 10, 2))
  expect listed_by_shape([named("Ground", box(40, 40, 120, 80, 1)), slits(), spot])
    == "Ground 1, Slits 1, Slits 2, Spot 2"
}

test "each sample's cuts come in these orders" {
  set_time_limit(120s)
  expect listed(Sample.fish.design())
    == "Fish 1, Eye 1, Bubbles 1, Waves 1, Slits 1, Fish 2, Eye 2, Bubbles 2, Waves 2, "
      + "Slits 2, Fish 3, Eye 3, Slits 3"
  expect listed(by_shape(Sample.fish.design()))
    == "Fish 1, Fish 2, Fish 3, Eye 1, Eye 2, Eye 3, Bubbles 1, Bubbles 2, Waves 1, Waves 2, "
      + "Slits 1, Slits 2, Slits 3"
  expect listed(Sample.turtle.design())
    == "Head 1, Diamond 1, Suns 1, Slits 1, Front flippers 2, Back flippers 2, Head 2, "
      + "Shell 2, Diamond 2, Suns 2, Slits 2, Front flippers 3, Back flippers 3, Head 3, "
      + "Shell 3, Suns 3, Slits 3, Eyes 4, Shell 4, Suns 4"

  // The head is cut first, since that opens the flippers too.
  expect listed(by_shape(Sample.turtle.design()))
    == "Head 1, Front flippers 2, Front flippers 3, Back flippers 2, Back flippers 3, "
      + "Head 2, Head 3, Eyes 4, Shell 2, Shell 3, Shell 4, Diamond 1, Diamond 2, Suns 1, "
      + "Suns 2, Suns 3, Suns 4, Slits 1, Slits 2, Slits 3"
  expect listed(Sample.lesson.design()) == "Diamond 1, Suns 1, Diamond 2, Suns 2"
  expect listed(by_shape(Sample.lesson.design())) == "Diamond 1, Diamond 2, Suns 1, Suns 2"
  expect listed(Sample.blouse.design())
    == "Fish 1, Eyes 1, Sun 1, Outer bubbles 1, Inner bubbles 1, Outer slits 1, "
      + "Inner slits 1, Side slits 1, Middle slits 1, Fish 2, Eyes 2, Sun 2, Outer bubbles 2, "
      + "Inner bubbles 2, Outer slits 2, Inner slits 2, Side slits 2, Middle slits 2, Fish 3, "
      + "Eyes 3, Sun 3, Outer bubbles 3, Inner bubbles 3"
  expect listed(by_shape(Sample.blouse.design()))
    == "Fish 1, Fish 2, Fish 3, Eyes 1, Eyes 2, Eyes 3, Sun 1, Sun 2, Sun 3, "
      + "Outer bubbles 1, Outer bubbles 2, Outer bubbles 3, Inner bubbles 1, Inner bubbles 2, "
      + "Inner bubbles 3, Outer slits 1, Outer slits 2, Inner slits 1, Inner slits 2, "
      + "Side slits 1, Side slits 2, Middle slits 1, Middle slits 2"
}

test "a shape on a later ring's island needn't wait for the ring" {
  ring = stroke([at(20, 20), at(80, 20), at(80, 80), at(20, 80), at(20, 20)], 4, 2)
  expect listed_by_shape([named("Inner", box(40, 40, 60, 60, 2)), named("Ring", ring)])
    == "Inner 1, Inner 2, Ring 1, Ring 2"
}

test "the blouse's fish are finished in nine steps, and its eyes come next" {
  design = by_shape(Sample.blouse.design())
  pattern = Pattern(design)
  expect Sample.all.all(sample => sample.design().order is :by_layer)
  expect pattern.step_count() == 69
  expect listed(design).starts_with("Fish 1, Fish 2, Fish 3, Eyes 1, ")
  expect [at(120, 67), at(154, 88), at(200, 165)].map(point => {
    design.dyes()[topmost(pattern.stack(900), point) else never]
  }) == [:turquoise, :maroon, :maroon]
}

// The layer and number of each of a flag's cuts.
fn guide_numbers(flag: Flag, pattern: Pattern) -> List<(Int, Int)> {
  flag.cuts.map(cut => (Int(pattern.cuts[cut].layer), pattern.cuts[cut].number)).sorted()
}

test "both orders have the same cuts, guides and flags, and end with the same panel" (seed: u32) {
  set_time_limit(180s)
  design = tangles.sized_tangle(seed)
  (layers, shapes) = (Pattern(design), Pattern(by_shape(design)))
  expect shapes.cuts.sorted_by(cut => (cut.layer, cut.number)) == layers.cuts
  for layer in 0..4 {
    guide = layers.cuts.filter(cut => cut.layer == layer)
    expect shapes.cuts_in(layer) == guide and layers.cuts_in(layer) == guide
    expect guide.map(cut => cut.number) == List.filled_by(guide.size, i => i + 1)
    [first, second] = [layers, shapes].map(each => each.cloth(layer, each.end()).holes) else never
    expect first.size == second.size and first.all(hole => second.has(hole))
  }

  expect shapes.flags.size == layers.flags.size
  for i, flag in shapes.flags {
    expect Flag { ..flag, cuts: layers.flags[i].cuts } == layers.flags[i] and flag.cuts.is_sorted()
    expect guide_numbers(flag, shapes) == guide_numbers(layers.flags[i], layers)
  }
}

test "when a cut begins, all that will ever be taken from over its line has been" (seed: u32) {
  set_time_limit(180s)
  pattern = Pattern(by_shape(tangles.tangle(seed)))
  finished = pattern.stack(pattern.end())
  for position, cut in pattern.cuts {
    stack = pattern.stack(position * 300)
    for point in cut.edges.flat_map(edge => edge.cutting_line) {
      expect cut.layer.all_below(
        layer => finished[layer].covers(point) or not stack[layer].covers(point)
      )
    }
  }
}

// Points in a cut's opening, this far apart each way.
fn points_in(cut: Cut, step: Int) -> List<Point> {
  folds = cut.edges.map(edge => edge.fold)
  around = bounds(folds.flatten())
  var points = List<Point>()
  for row in around.top / step..=around.bottom / step {
    for span in folds.flat_map(fold => crossings(fold, row * step)).sorted().chunks(2) {
      for column in span[0].ceil_div(step)..span[1].ceil_div(step) {
        points.push(Point { x: column * step, y: row * step })
      }
    }
  }

  points
}

// The positions of the shapes that the model shows in a cut's opening. The `sure` ones show all
// over a circle 0.75 mm across, and the `possible` ones include slivers.
data Showing { sure: Set<Int>, possible: Set<Int> }

fn showing_in(cut: Cut, drawing: Drawing) -> Showing {
  var sure = Set<Int>(), possible = Set<Int>()
  for point in points_in(cut, 70) {
    front = drawing.front(spot_at(point)) else continue
    if sure.has(front) { continue }
    if spot_at(point)
        .around(38.0)
        .all(spot => drawing.front(spot) == front and not drawing.has_cloth(cut.layer, spot)) {
      sure.add(front)
    }
  }

  for point in points_in(cut, 50) {
    for way in 0..3 {
      spot = spot_at(point).moved(compass(0.5 + 2.1 * F64(way)), 0.001)
      front = drawing.front(spot) else continue
      if not possible.has(front) and not drawing.has_cloth(cut.layer, spot) { possible.add(front) }
    }
  }

  Showing { sure, possible }
}

// A slow version of a shape's turn. It has the positions of the cuts that are named for the shape,
// follow it or show it, and of whatever is in their way.
fn slow_turn(shape: Shape, cuts: [Cut], shows_it: [Bool], covers: [List<Bool>]) -> List<Int> {
  all = List.filled_by(cuts.size, i => i)
  var needed = all.filter(i => {
    shows_it[i]
      or cuts[i].shape == shape.id
      or cuts[i].points.map(point => point.shape).has(shape.id)
  })

  for _ in 0..most_layers {
    needed = all.filter(i => needed.any(other => other == i or covers[i][other]))
  }

  needed
}

fn is_in_the_way(upper: Cut, lower: Cut) -> Bool {
  cloth = Cloth { holes: upper.edges.map(edge => edge.fold) }
  upper.layer < lower.layer
    and lower.edges.any(edge => edge.cutting_line.any(point => not cloth.covers(point)))
}

test "each shape's turn opens all the places where it shows, and takes no needless cut" (
  seed: u32,
) {
  set_time_limit(300s)
  design = tangles.tangle(seed)
  (cuts, drawing) = (Pattern(by_shape(design)).cuts, Drawing(design.shapes, design.panel))
  showing = cuts.map(cut => showing_in(cut, drawing))
  covers = cuts.map(upper => cuts.map(lower => is_in_the_way(upper, lower)))

  // How many cuts may have been made when a turn ends. Only slivers leave more than one answer.
  var ends: List<Int> = [0]
  for position, shape in design.shapes {
    must = slow_turn(shape, cuts, showing.map(each => each.sure.has(position)), covers)
    may = slow_turn(
      shape,
      cuts,
      showing.map(each => each.sure.has(position) or each.possible.has(position)),
      covers,
    )
    ends = List.filled_by(cuts.size + 1, end => end).filter(end => {
      must.all(i => i < end) and ends.any(start => {
        start <= end
          and (end - start).all_below(i => may.has(start + i))
          and cuts[start..end].map(cut => (cut.layer, cut.number)).is_sorted()
      })
    })

    expect not ends.is_empty()
  }

  expect ends.has(cuts.size)
}

test "a ground that's first in the list takes in none of the deeper cuts that lie on it" (
  seed: u32,
) {
  set_time_limit(180s)
  design = design_of([box(0, 0, 240, 160, 1)] + tangles.tangle(seed).shapes)
  expect Pattern(design).cuts.all(cut => cut.layer == 0 or not cut.follows(1))
}
