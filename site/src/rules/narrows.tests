// Compares the flags with the design as she drew it.
import ./cuts { Edge }
import ./design { Design }
import ./drawing { Brink, Drawing, Outline, Spot, compass, origin, spot_at }
import ./flags { Flag }
import ./marks { CircleMark, Mark }
import ./pattern { Pattern, step_at }
import ./places { Place, fits_calipers, places, stretch, tight_circle }
import ./tangles { scrap, sized_tangle, tangle }

// Whether the cut that makes the edge at `end` warns of the place before it's begun. The warning
// has to be of the right kind, be marked within 1 mm of the place, and not make a neck seem wider.
fn is_warned(pattern: Pattern, layer: Int, place: Place, end: Spot) -> Bool {
  pattern.cuts.size.any_below(position => {
    cut = pattern.cuts[position]
    cut.layer == layer
      and cut.points.any(point => end.distance_to(spot_at(point.at), spot_at(point.after)) <= 25.0)
      and pattern.flags.any(flag => flag.cuts.has(position) and describes(flag, place))
  })
}

fn describes(flag: Flag, place: Place) -> Bool {
  (flag.cause.side is :strip) == place.is_cloth
    and (not place.is_neck or F64(flag.narrowest.width()) <= place.width + 10.0)
    and flag.marks.any(mark => distance_from(mark, place.center) <= place.width / 2.0 + 100.0)
}

fn distance_from(mark: Mark, spot: Spot) -> F64 {
  match mark {
    :line(line) => spot.distance_to(spot_at(line.from.at), spot_at(line.to.at))
    :circle(circle) => spot.distance(spot_at(circle.center))
  }
}

// A neck is only a corner if its ends are about 3 mm apart along one edge. A taper is if it's under
// 3 mm long, or is a shallow bay with no length at all.
fn is_in_corner(place: Place, others: [Place], outline: Outline) -> Bool {
  if place.taper <= 5.0 { return stretch(outline, place.from, 450.0).has(place.to) }
  stretch(outline, place.from, 600.0).has(place.to)
    or others.all(other => not (100.0 < other.center.distance(place.center) < 150.0))
}

// Whether the place is in a piece that's too narrow as a whole, and yet has no mark anywhere on it.
fn is_in_unmarked_piece(pattern: Pattern, layer: Int, place: Place, outline: Outline) -> Bool {
  whole = stretch(outline, place.from, 800.0)
  flags = pattern.flags.filter(
    flag => flag.cause.layer == layer and (flag.cause.side is :strip) == place.is_cloth
  )
  whole.size == stretch(outline, place.from, 900.0).size
    and fits_calipers(whole, F64(2 * pattern.allowance - 20))
    and flags
      .flat_map(flag => flag.marks)
      .all(mark => whole.all(spot => spot.distance(spot_at(mark.anchor().at)) > 10.0))
}

// Whether what lies beyond this end of a place is too slight for the page to keep: a crumb, a
// sliver that's under 0.15 mm wide, or the last of a fine tip.
fn ends_at_crumb(drawing: Drawing, layer: Int, outline: Outline, place: Place, end: Spot) -> Bool {
  beyond = end.around(40.0).sorted_by(spot => spot.distance(end)).first_where(spot => {
    outline.near(spot, 7.5).is_empty()
      and 8.all_below(
        i => drawing.has_cloth(layer, spot.mixed(end, F64(i) / 8.0)) != place.is_cloth
      )
  }) else return true

  drawing.is_crumb(layer, beyond)
}

// The places that README.md promises a flag for, and that have none.
fn missed(design: Design) -> List<(Int, Point)> {
  (drawing, pattern) = (Drawing(design.shapes, design.panel), Pattern(design))
  var found = List<(Int, Point)>()
  for layer in 0..design.base() {
    outline = drawing.outline(layer)
    narrow = places(drawing, layer, outline, F64(2 * design.allowance - 20))
      .filter(place => place.width >= 15.0 and place.taper <= 35.0)
    for place in narrow {
      ends = [place.from, place.to]
      is_fine = ends.all(end => is_warned(pattern, layer, place, end))
        or (is_in_corner(place, narrow, outline)
          and not is_in_unmarked_piece(pattern, layer, place, outline))
        or drawing.is_crumb(layer, place.center)
        or ends.any(end => ends_at_crumb(drawing, layer, outline, place, end))
      if not is_fine { found.push((layer, place.center.point())) }
    }
  }

  found
}

test "every narrow place that she has drawn is flagged before its cuts" (seed: u32) {
  set_time_limit(300s)
  expect missed(tangle(seed)) == []
}

test "a thin strip is marked all along, though the points on its two sides are out of step" {
  set_time_limit(120s)
  expect missed(tangle(545)) == []
}

test "a line that changes side is marked when there's no shorter gap to stand for it" {
  // A hairline's tip is traced inside out here, and is 2.35 mm from another edge.
  marks = Pattern(tangle(2947)).cuts.flat_map(cut => cut.marks)
  expect marks
      .filter(mark => mark is :line(line) and changes_side(line.from, line.to))
      .map(mark => (mark.side(), mark.width()))
    == [(Side.strip, 235)]
}

// The drawn edges that the page has kept. Crumbs and the thinnest slivers take no room from a
// piece.
fn kept_part(whole: Outline, pattern: Pattern, layer: Int) -> Outline {
  points = pattern.cuts.filter(cut => cut.layer == layer).flat_map(cut => cut.points)
  brinks = points.flat_map(point => {
    (from, to) = (spot_at(point.at), spot_at(point.after))
    whole.near(from, 90.0).filter(brink => brink.at.distance_to(from, to) <= 5.0)
  })

  Outline { ..whole, brinks: brinks.sorted_by(brink => brink.at.x) }
}

// The largest circle in the drawn island or hole that a fold goes round, if that's under `most`.
fn room_in(edge: Edge, drawing: Drawing, layer: Int, outline: Outline, most: F64) -> F64? {
  starts = edge.fold.flat_map(point => {
    brink = outline.near(spot_at(point), 10.0).min_by(each => each.at.distance(spot_at(point)))
      else return []
    [brink.at.moved(brink.across, if edge.is_island { 5.0 } else { -5.0 })]
  })

  tight_circle(
    outline,
    starts.filter(spot => drawing.has_cloth(layer, spot) == edge.is_island),
    most,
  )
}

// The islands and holes that are 0.2 mm short of room, and have no flag of the right kind before
// their cuts, or only one that makes them seem wider. Slivers under 0.15 mm wide are left out.
fn missed_pieces(design: Design) -> List<(Int, Point)> {
  (drawing, pattern) = (Drawing(design.shapes, design.panel), Pattern(design))
  outlines =
    List.filled_by(design.base(), layer => kept_part(drawing.outline(layer), pattern, layer))
  var found = List<(Int, Point)>()
  for position, cut in pattern.cuts {
    for edge in cut.edges {
      room = room_in(edge, drawing, cut.layer, outlines[cut.layer], F64(2 * design.allowance - 19))
        else continue
      is_flagged = pattern.warnings(step_at(3 * position)).any(flag => {
        (flag.cause.side is :strip) == edge.is_island
          and F64(flag.narrowest.width()) <= room + 10.0
          and flag.marks.any(mark => edge.fold.has(mark.anchor().at))
      })

      if room >= 15.0 and not is_flagged { found.push((cut.layer, edge.fold[0])) }
    }
  }

  found
}

test "every island and hole that has no room for its circle is flagged before its cut" (seed: u32) {
  set_time_limit(300s)
  expect missed_pieces(scrap(seed)) == []
  expect missed_pieces(tangle(seed)) == []
}

test "a piece is measured though a mark crosses it to an edge outside, or a lost sliver parts it" {
  set_time_limit(120s)
  expect missed_pieces(tangle(each(253, 1327))) == []
}

// The drawn edge at one end of a mark. `ways` has its directions, within a step of there, into the
// strip or the channel.
data End { at: Spot, brinks: List<Brink>, ways: List<Spot> }

fn end_at(point: Point, side: Side, outline: Outline) -> End {
  brinks = outline.near(spot_at(point), 40.0)
  ways = brinks.map(brink => origin.moved(brink.across, if side is :strip { 1.0 } else { -1.0 }))
  End { at: spot_at(point), brinks, ways }
}

fn End.is_on_edge(self) -> Bool { @brinks.any(brink => brink.at.distance(@at) <= 10.0) }

fn degrees_between(one: Spot, other: Spot) -> F64 {
  (one.dot(other) / (one.dot(one) * other.dot(other)).sqrt()).clamp(-1.0, 1.0).acos().to_degrees()
}

fn End.faces(self, other: End, slant: F64) -> Bool {
  @ways.any(way => degrees_between(way, @at.to(other.at)) <= slant)
}

// Whether the edge has a corner here, or a tip that's too fine to trace to its end.
fn End.is_point(self) -> Bool {
  close = @brinks.filter(brink => brink.at.distance(@at) <= 10.0)
  close.any(one => close.any(other => degrees_between(one.across, other.across) > 15.0))
    or @ways.any(one => @ways.any(other => degrees_between(one, other) > 155.0))
}

// Whether a line is between two drawn edges that are too near, in one of the ways that README.md
// calls narrow.
fn is_founded(line: LineMark, outline: Outline, needed: F64) -> Bool {
  (from, to) = (end_at(line.from.at, line.side, outline), end_at(line.to.at, line.side, outline))
  if not from.is_on_edge() or not to.is_on_edge() { return false }
  gaps = from.brinks.flat_map(one => to.brinks.map(other => one.at.distance(other.at)))
  if gaps.all(gap => gap >= needed or gap > F64(line.width) + 10.0) { return false }

  // The line can be off square by a step along the edge.
  slant = 30.0 + 50.0.atan2(from.at.distance(to.at)).to_degrees()
  angles = from.ways.flat_map(one => to.ways.map(other => degrees_between(one, other)))
  is_square = [(from, to), (to, from)].all(((end, other)) => {
    end.faces(other, if end.is_point() { 100.0 } else { slant })
  })

  // Beside the very neck, there's no telling how the edges slant.
  is_tight = line.width < 80 and angles.any(angle => angle > 90.0)
  is_tight
    or (is_square and (from.is_point() or to.is_point() or angles.any(angle => angle > 140.0)))
    or is_across_teeth(from, to, outline)
}

// A line across fine teeth leaves an edge on one side, and meets the same edge from the other.
fn is_across_teeth(from: End, to: End, outline: Outline) -> Bool {
  from.faces(to, 90.0)
    and to.ways.any(way => degrees_between(way, from.at.to(to.at)) < 90.0)
    and stretch(outline, from.at, F64.infinity()).any(spot => spot.distance(to.at) <= 10.0)
}

// Whether all of a fold is on drawn edges, which would fit between calipers that are this far
// apart.
fn is_tiny_piece(fold: [Point], outline: Outline, needed: F64) -> Bool {
  drawn = fold.map(
    point => outline.near(spot_at(point), 10.0)
      .min_by(brink => brink.at.distance(spot_at(point)))?.at
  )
  spots = drawn.filter_map(spot => spot)
  spots.size == fold.size and fits_calipers(spots, needed)
}

// Whether a circle is in the drawn piece, and is as wide as one can grow there, to within 0.1 mm.
// One under 0.15 mm wide only has to be beside an edge.
fn is_largest_circle(
  circle: CircleMark,
  drawing: Drawing,
  layer: Int,
  outline: Outline,
  needed: F64,
) -> Bool {
  (center, width) = (spot_at(circle.center), F64(circle.width))
  if width < 15.0 { return not outline.near(center, 10.0).is_empty() }
  room = tight_circle(outline, [center], needed) else return false
  drawing.has_cloth(layer, center.moved(compass(1.0), 0.01)) == (circle.side is :strip)
    and outline.near(center, width / 2.0)
      .all(brink => brink.at.distance(center) > width / 2.0 - 10.0)
    and room.is_near(width, 10.0)
}

// The marks that have no narrow place under them.
fn unfounded(design: Design) -> List<(Int, Point)> {
  (drawing, pattern, needed) =
    (Drawing(design.shapes, design.panel), Pattern(design), F64(2 * design.allowance))
  var found = List<(Int, Point)>()
  for layer in 0..design.base() {
    (outline, folds) = (drawing.outline(layer), pattern.cloth(layer, pattern.end()).holes)
    kept = kept_part(outline, pattern, layer)
    for mark in pattern.flags
        .filter(flag => flag.cause.layer == layer)
        .flat_map(flag => flag.marks) {
      is_fine = match mark {
        :circle(circle) => is_largest_circle(circle, drawing, layer, kept, needed)
        :line(line) => is_founded(line, outline, needed)
          or folds.any(fold => fold.has(line.from.at) and is_tiny_piece(fold, outline, needed))
      }

      if not is_fine { found.push((layer, mark.middle())) }
    }
  }

  found
}

test "every mark is on a narrow place that she has drawn" (seed: u32) {
  set_time_limit(300s)
  expect unfounded(tangle(seed)) == []
}

test "every mark on a small piece is on a narrow place, or is the circle that fits" (seed: u32) {
  set_time_limit(300s)
  expect unfounded(scrap(seed)) == []
}

test "at any size, every narrow place and small piece is flagged" (seed: u32) {
  set_time_limit(400s)
  design = sized_tangle(seed)
  expect missed(design) == [] and missed_pieces(design) == []
}

test "at any size, every mark is on a narrow place that she has drawn" (seed: u32) {
  set_time_limit(300s)
  expect unfounded(sized_tangle(seed)) == []
}
