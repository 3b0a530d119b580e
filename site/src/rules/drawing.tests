// A slow model of what she has drawn, with no grid and no rounding. It reads a shape's fields and
// calls none of the code that it checks, so that a slip there can't change both. Its lengths are in
// hundredths of a millimetre.
import ./geometry { Point }
import ./panel { Panel }
import ./shape { Shape }

pub data Spot { x: F64, y: F64 }

pub const origin = Spot { x: 0.0, y: 0.0 }

pub fn spot_at(point: Point) -> Spot { Spot { x: F64(point.x), y: F64(point.y) } }

pub fn Spot.point(self) -> Point {
  Point { x: @x.round().to_int_clamped(), y: @y.round().to_int_clamped() }
}

pub fn Spot.to(self, other: Spot) -> Spot { Spot { x: other.x - @x, y: other.y - @y } }
pub fn Spot.dot(self, other: Spot) -> F64 { @x * other.x + @y * other.y }
pub fn Spot.distance(self, other: Spot) -> F64 { @to(other).dot(@to(other)).sqrt() }

pub fn Spot.moved(self, way: Spot, times: F64) -> Spot {
  Spot { x: @x + way.x * times, y: @y + way.y * times }
}

pub fn Spot.mixed(self, other: Spot, share: F64) -> Spot { @moved(@to(other), share) }

pub fn Spot.distance_to(self, from: Spot, to: Spot) -> F64 {
  if from == to { return @distance(from) }
  along = from.to(to)
  @distance(from.moved(along, (from.to(self).dot(along) / along.dot(along)).clamp(0.0, 1.0)))
}

// Spots on every side of this one, up to this far away.
pub fn Spot.around(self, radius: F64) -> List<Spot> {
  List.filled_by(320, i => @moved(compass(F64(i)), radius * F64(1 + i % 10) / 10.0))
}

pub fn compass(angle: F64) -> Spot { Spot { x: angle.cos(), y: angle.sin() } }

// Each path is one copy of a shape's line. A closed one ends where it began.
data Figure { paths: List<List<Spot>>, is_filled: Bool, bands: List<Band> }
data Band { outer: F64, shows: Int }

pub type Drawing { figures: List<Figure>, far_corner: Spot }

pub fn Drawing.new(shapes: [Shape], panel: Panel) -> Drawing {
  far_corner = Spot { x: F64(panel.width), y: F64(panel.height) }
  Drawing { figures: shapes.map(shape => figure_of(shape, far_corner)), far_corner }
}

fn figure_of(shape: Shape, far_corner: Spot) -> Figure {
  var outer = if shape.form is :stroke(width) { F64(width) / 2.0 } else { 0.0 }
  var bands: List<Band> = [Band { outer, shows: shape.fill }]
  for channel in shape.channels {
    outer += F64(channel.width)
    bands.push(Band { outer, shows: channel.shows })
  }

  flips: List<(Bool, Bool)> = match shape.mirror {
    :off => [(false, false)]
    :across => [(false, false), (true, false)]
    :down => [(false, false), (false, true)]
    :both => [(false, false), (true, false), (false, true), (true, true)]
  }

  var paths = List<List<Spot>>()
  for (is_across, is_down) in flips {
    for repeat in 0..shape.repeats {
      paths.push(path_of(shape).map(spot => {
        x = spot.x + F64(repeat * shape.spacing)
        Spot {
          x: if is_across { far_corner.x - x } else { x },
          y: if is_down { far_corner.y - spot.y } else { spot.y },
        }
      }))
    }
  }

  Figure { paths, is_filled: shape.form is :outline, bands }
}

fn path_of(shape: Shape) -> List<Spot> {
  spots = shape.points.map(spot_at)
  (first, last) = (spots[0], spots[spots.size - 1])
  is_closed = shape.form is :outline
  if not shape.is_smooth or spots.size < 3 {
    return if is_closed or spots.size == 1 { spots + [first] } else { spots }
  }

  padded = if is_closed { [last] + spots + spots[..2].list() } else { [first] + spots + [last] }
  var path: List<Spot> = [first]
  for i in 3..padded.size {
    path += curve(padded[i - 3], padded[i - 2], padded[i - 1], padded[i])
  }

  path
}

// A smooth side is a Bézier curve, drawn in straight pieces of about 2 mm. It leaves each point
// parallel to the line between that point's neighbors.
fn curve(before: Spot, from: Spot, to: Spot, after: Spot) -> List<Spot> {
  length = from.distance(to)
  first = from.moved(before.to(to), length / max(before.distance(from) + length, 1.0) / 3.0)
  second = to.moved(after.to(from), length / max(after.distance(to) + length, 1.0) / 3.0)
  pieces = (length.round() / 200.0).floor().to_int_clamped(4, 24)
  List.filled_by(pieces, i => {
    share = F64(i + 1) / F64(pieces)
    middle = first.mixed(second, share)
    from
      .mixed(first, share)
      .mixed(middle, share)
      .mixed(middle.mixed(second.mixed(to, share), share), share)
  })
}

// The layer that she means to show here. The 8 mm border is never cut.
pub fn Drawing.shows(self, spot: Spot) -> Int {
  if not (800.0 < spot.x < @far_corner.x - 800.0 and 800.0 < spot.y < @far_corner.y - 800.0) {
    return 0
  }

  for figure in reverse @figures {
    distance = figure.distance(spot)
    if figure.bands.first_where(band => distance < band.outer) is some(band) { return band.shows }
  }

  0
}

// The position of the frontmost shape that's drawn over a spot.
pub fn Drawing.front(self, spot: Spot) -> Int? {
  @figures.find_last_where(
    figure => figure.distance(spot) < figure.bands[figure.bands.size - 1].outer
  )
}

pub fn Drawing.has_cloth(self, layer: Int, spot: Spot) -> Bool { @shows(spot) <= layer }

// How far a spot is from the line of the shape at this position.
pub fn Drawing.distance(self, position: Int, spot: Spot) -> F64 {
  @figures[position].distance(spot)
}

// It's negative inside an outline, where a line straight down crosses it an odd number of times.
fn Figure.distance(self, spot: Spot) -> F64 {
  var least = F64.infinity()
  for path in @paths {
    var is_inside = false
    for i in 1..path.size {
      (from, to) = (path[i - 1], path[i])
      least = min(least, spot.distance_to(from, to))
      if (from.x < spot.x) != (to.x < spot.x)
          and from.mixed(to, (spot.x - from.x) / (to.x - from.x)).y > spot.y {
        is_inside = not is_inside
      }
    }

    if is_inside and @is_filled { return -1.0 }
  }

  least
}

// Whether a spot is in an island or a hole that's under 0.75 mm across, which the page leaves out.
// A join of a few hundredths doesn't make it part of a larger one.
pub fn Drawing.is_crumb(self, layer: Int, spot: Spot) -> Bool {
  is_cloth = @has_cloth(layer, spot)
  var waiting: List<(Int, Int)> = [(0, 0)]
  var seen = Set.of(waiting)
  var left = 0, top = 0, right = 0, bottom = 0
  while waiting.pop() is some((x, y)) {
    sides = [(x - 1, y), (x + 1, y), (x, y - 1), (x, y + 1)]
    spots = sides.map(((column, row)) => spot.moved(Spot { x: F64(column), y: F64(row) }, 2.0))
    if spots.any(side => @has_cloth(layer, side) != is_cloth) { continue }
    (left, top, right, bottom) = (min(left, x), min(top, y), max(right, x), max(bottom, y))
    if 2 * max(right - left, bottom - top) > 75 { return false }
    waiting += sides.filter(next => seen.add(next))
  }

  true
}

// A spot on an edge, and a step of length 1 that's square to it.
pub data Brink { at: Spot, across: Spot }

// A stretch along which the color may change.
pub type Trace = straight(from: Spot, to: Spot) | arc(center: Spot, radius: F64, from: F64, to: F64)

pub fn Trace.length(self) -> F64 {
  match self {
    :straight(from, to) => from.distance(to)
    :arc(_, radius, from, to) => radius * (to - from).abs()
  }
}

pub fn Trace.brink(self, share: F64) -> Brink {
  match self {
    :straight(from, to) => Brink { at: from.mixed(to, share), across: compass(bearing(from, to)) }
    :arc(center, radius, from, to) => {
      across = compass(from + (to - from) * share)
      Brink { at: center.moved(across, radius), across }
    }
  }
}

const half_turn = 180.0.to_radians()

// The angle of the way that's square to a line, on its right.
fn bearing(from: Spot, to: Spot) -> F64 { (to.y - from.y).atan2(to.x - from.x) + half_turn / 2.0 }

// The border and the rim of every band, whether or not anything covers it.
pub fn Drawing.traces(self) -> List<Trace> {
  (right, bottom) = (@far_corner.x - 800.0, @far_corner.y - 800.0)
  corners = [(800.0, 800.0), (right, 800.0), (right, bottom), (800.0, bottom)].map(((x, y)) => {
    Spot { x, y }
  })

  var traces = List.filled_by(4, i => Trace.straight(corners[i], corners[(i + 1) % 4]))
  for figure in @figures {
    for path in figure.paths {
      for band in figure.bands { traces += rim(path, band.outer) }
    }
  }

  traces.filter(trace => trace.length() > 0.0)
}

// Goes along a path and back again, this far to its right, and round the outside of each turn.
fn rim(path: [Spot], aside: F64) -> List<Trace> {
  var tour = if aside == 0.0 { path.list() } else { path.list() + path.reversed() }
  tour.dedup()
  if tour.size == 1 { return [:arc(tour[0], aside, 0.0, 2.0 * half_turn)] }

  var traces = List<Trace>()
  for i in 1..tour.size {
    (from, to, next) = (tour[i - 1], tour[i], tour.get(i + 1) else tour[1])
    angle = bearing(from, to)
    traces.push(:straight(from.moved(compass(angle), aside), to.moved(compass(angle), aside)))
    turn = (angle - bearing(to, next)).floor_mod(2.0 * half_turn)
    if turn < half_turn + 0.001 { traces.push(:arc(to, aside, angle, angle - turn)) }
  }

  traces
}

const hair = 0.001
const spacing = 4.0

// The spots of one layer's edges, 0.04 mm apart and from left to right, each with the way into the
// cloth. `corners` has those where a trace ends or another cuts it off.
pub data Outline { brinks: List<Brink>, corners: List<Spot> }

pub fn Outline.near(self, spot: Spot, radius: F64) -> List<Brink> {
  start = @brinks.partition_point(brink => brink.at.x < spot.x - radius)
  end = @brinks.partition_point(brink => brink.at.x <= spot.x + radius)
  @brinks[start..end].filter(brink => brink.at.distance(spot) <= radius)
}

pub fn Drawing.outline(self, layer: Int) -> Outline {
  var found = Outline { brinks: [], corners: [] }
  for trace in @traces() {
    count = (trace.length() / spacing).ceil().to_int_clamped()
    brinks = List.filled_by(count + 1, i => @edge_at(layer, trace, F64(i) / F64(count)))
    for i, each in brinks {
      brink = each else continue
      found.brinks.push(brink)
      for next in [i - 1, i + 1] {
        if 0 <= next <= count and brinks[next] is not none { continue }
        end = @last_brink(layer, trace, F64(i) / F64(count), F64(next.clamp(0, count)) / F64(count))
        found.brinks.push(end)
        found.corners.push(end.at)
      }
    }
  }

  found.brinks.sort_by(brink => brink.at.x)
  found
}

// This is none unless there's cloth on just one side of the trace. Its very ends are left out,
// since another edge may run square to it there.
fn Drawing.edge_at(self, layer: Int, trace: Trace, share: F64) -> Brink? {
  Brink { at, across } = trace.brink(share.clamp(0.0001, 0.9999))
  is_ahead = @has_cloth(layer, at.moved(across, hair))
  if is_ahead == @has_cloth(layer, at.moved(across, -hair)) { return none }
  Brink { at, across: if is_ahead { across } else { across.to(origin) } }
}

// Where an edge stops, between a share of the trace that's on it and one that's off it.
fn Drawing.last_brink(self, layer: Int, trace: Trace, on: F64, off: F64) -> Brink {
  if (on - off).abs() * trace.length() < 0.1 { return @edge_at(layer, trace, on) else never }
  middle = (on + off) / 2.0
  if @edge_at(layer, trace, middle) is none {
    @last_brink(layer, trace, on, middle)
  } else {
    @last_brink(layer, trace, middle, off)
  }
}
