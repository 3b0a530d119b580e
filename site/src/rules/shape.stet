// One figure that the artisan has drawn, and the channels that nest round it.
import json { Json }
import ./curves
import ./geometry { Point, Segment, bounds, mm, surrounds }
import ./panel { Panel }

pub const most_layers = 5
pub const most_channels = 5
pub const most_points = 120
pub const most_repeats = 50
pub const least_width = 1 * mm
pub const most_width = 30 * mm
pub const least_spacing = 1 * mm
pub const most_spacing = 100 * mm

// A place in the stack of cloth, where 0 is the top.
pub type Depth = Int where 0 <= it < most_layers
pub type Width = Int where least_width <= it <= most_width
pub type Repeats = Int where 1 <= it <= most_repeats
pub type Spacing = Int where least_spacing <= it <= most_spacing

// A band that runs right round a shape. Every layer above the one that it `shows` is cut from it.
pub data Channel { width: Width, shows: Depth }

// An outline encloses an area. A stroke is a line of some width, or a dot if it has one point.
pub type Form = outline | stroke(Width)

pub table Mirror | label: Str {
  off            | "Off"
  across         | "Left and right"
  down           | "Top and bottom"
  both           | "Four ways"
}

pub data Shape {
  key id: Int,
  name: Text,
  form: Form,
  points: List<Point>,
  fill: Depth,
  channels: List<Channel> = [],  // These go from the fill outward.
  is_smooth: Bool = false,
  mirror: Mirror = :off,
  repeats: Repeats = 1,
  spacing: Spacing = 10 * mm,  // Each repeat is this far to the right of the last.
} where 1 <= points.size <= most_points and channels.size <= most_channels

pub Channel is Json
pub Form is Json
pub Mirror is Json
pub Shape is Json

// Everything that is nearer than `reach` to the drawn line, or inside an outline.
pub data Ring { reach: Int, shows: Depth }

// The fill and then each channel. A ring is hidden wherever an earlier one covers it.
pub fn Shape.rings(self) -> List<Ring> {
  claim result.size == @channels.size + 1 and result[0].shows == @fill
  claim every i, channel in @channels {
    result[i + 1] == Ring { reach: result[i].reach + channel.width, shows: channel.shows }
  }

  // Half of an odd width is rounded up, so that lines which meet leave no crack.
  var reach = if @form is :stroke(width) { (width + 1) / 2 } else { 0 }
  var rings: List<Ring> = [Ring { reach, shows: @fill }]
  for channel in @channels {
    reach += channel.width
    rings.push(Ring { reach, shows: channel.shows })
  }

  rings
}

pub fn Shape.reach(self) -> Int { @rings()[@channels.size].reach }
pub fn Shape.is_closed(self) -> Bool { @form is :outline }

// The line as she drew it, before it is repeated or mirrored.
pub fn Shape.line(self) -> List<Point> {
  if @is_smooth { curves.smoothed(@points, @is_closed()) } else { @points }
}

// The drawn line, with all its repeats and mirror images.
pub fn Shape.lines(self, panel: Panel) -> List<List<Point>> {
  line = @line()
  var lines = List.filled_by(@repeats, n => line.map(p => Point { x: p.x + n * @spacing, y: p.y }))
  if @mirror is :across | :both {
    lines += lines.map(each => each.map(p => Point { x: panel.width - p.x, y: p.y }))
  }

  if @mirror is :down | :both {
    lines += lines.map(each => each.map(p => Point { x: p.x, y: panel.height - p.y }))
  }

  lines
}

// The straight pieces of one of the shape's lines. A dot has a single piece of no length.
pub fn Shape.segments(self, line: [Point]) -> List<Segment> {
  count = if @is_closed() or line.size < 2 { line.size } else { line.size - 1 }
  List.filled_by(count, i => (line[i], line[(i + 1) % line.size]))
}

pub fn Shape.all_segments(self, panel: Panel) -> List<Segment> {
  @lines(panel).flat_map(line => @segments(line))
}

// How far a point is from one of the shape's lines. It's negative inside an outline.
pub fn Shape.distance_from(self, line: [Point], point: Point) -> F64 {
  gaps = @segments(line).map(((from, to)) => point.distance_to_segment(from, to))
  gap = gaps.min() else F64.infinity()
  if @is_closed() and surrounds(line, point) { -gap } else { gap }
}

// How far a place is from the drawn line, between one of its points and the next.
pub fn Shape.distance_from_side(self, side: Size, place: Point) -> F64 {
  (from, to) = (@points[side], @points[(side + 1) % @points.size])
  if not @is_smooth or @points.size < 3 { return place.distance_to_segment(from, to) }
  line = curves.smooth_side(@points, side, @is_closed()) + [to]
  List.filled_by(line.size - 1, i => place.distance_to_segment(line[i], line[i + 1])).min()
    else never
}

// Whether a point is in the fill or a channel of any of the shape's copies, or within `slack`.
pub fn Shape.reaches(self, point: Point, slack: Int, panel: Panel) -> Bool {
  limit = F64(@reach() + slack)
  @lines(panel).any(line => @distance_from(line, point) < limit)
}

// The shape slides as far as it can, and stops when one of its points meets the panel's edge.
pub fn Shape.moved(self, offset: Point, panel: Panel) -> Shape {
  allowed = panel.limit(bounds(@points), offset)
  Shape { ..self, points: @points.map(point => point.plus(allowed)) }
}

pub fn Shape.with_point(self, at: Int, point: Point, panel: Panel) -> Shape {
  require 0 <= at < @points.size

  var points = @points
  points[at] = panel.nearest(point)
  Shape { ..self, points }
}

// Only the points that she drew have to be on the panel. Channels and copies stop at its border.
pub fn Shape.is_on(self, panel: Panel) -> Bool { @points.all(point => panel.has(point)) }

pub fn Shape.fits_stack(self, layer_count: Int) -> Bool {
  @fill < layer_count and @channels.all(channel => channel.shows < layer_count)
}

// A new outermost channel shows the next cloth up, so that a shape steps down from the top.
pub fn Shape.with_channel(self, width: Width) -> Shape {
  if @channels.size == most_channels { return self }
  outermost = @rings()[@channels.size].shows
  Shape {
    ..self,
    channels: @channels
      + [Channel { width, shows: if outermost == 0 { 1 } else { outermost - 1 } }],
  }
}

// Puts one channel, or none, in the place of another.
pub fn Shape.replacing(self, at: Size, replacement: Channel?) -> Shape {
  require at < @channels.size

  var channels = @channels
  if replacement is some(channel) { channels[at] = channel } else { channels.remove(at) }
  Shape { ..self, channels }
}
