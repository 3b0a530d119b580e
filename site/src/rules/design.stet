// All that the artisan decides: her cloths and their size, her folding allowance, her shapes
// and the order that she works in.
import json { Json }
import ./dye { Dye }
import ./geometry { Point, mm }
import ./panel { Panel, usual_panel }
import ./resizing { Fit, Resizing, is_same_but_for_place }
import ./shape { Channel, Depth, Shape, most_layers }

pub const least_layers = 2
pub const most_shapes = 60
pub const least_allowance = 1 * mm
pub const most_allowance = 4 * mm

// The cloth that is turned under along a cut edge.
pub type Allowance = Int where least_allowance <= it <= most_allowance

pub data Layer { key id: Int, dye: Dye }
pub Layer is Json

pub table Order | label: Str {
  by_layer      | "Layer by layer"
  by_shape      | "Shape by shape"
}

pub Order is Json

// `layers` goes from the top cloth down to the base. A later shape covers an earlier one.
pub type Design {
  pub title: Text,
  pub allowance: Allowance,
  pub order: Order = :by_layer,
  pub readonly panel: Panel = usual_panel,
  pub readonly layers: List<Layer>,
  pub readonly shapes: List<Shape>,
}
  claim least_layers <= @layers.size <= most_layers and @shapes.size <= most_shapes
  // No shape asks for a cloth that isn't in the stack.
  claim every shape in @shapes { shape.fits_stack(@layers.size) }
  // No point that she drew is off the panel.
  claim every shape in @shapes { shape.is_on(@panel) }

pub Design is Json

pub fn Design.new(
  title: Str,
  dyes: [Dye],
  allowance: Allowance = 150,
  panel: Panel = usual_panel,
) -> Design {
  require least_layers <= dyes.size <= most_layers

  Design { title, allowance, panel, layers: numbered(dyes), shapes: [] }
}

fn numbered(dyes: [Dye]) -> List<Layer> {
  List.filled_by(dyes.size, i => Layer { id: i, dye: dyes[i] })
}

pub fn Design.dyes(self) -> List<Dye> { @layers.map(layer => layer.dye) }
pub fn Design.base(self) -> Depth { @layers.size - 1 }
pub fn Design.position(self, id: Int) -> Int? { @shapes.find_where(shape => shape.id == id) }
pub fn Design.shape(self, id: Int) -> Shape? { @shapes[try @position(id)] }

// The id of the frontmost shape that reaches a point.
pub fn Design.shape_at(self, point: Point, slack: Int = 0) -> Int? {
  @shapes.last_where(shape => shape.reaches(point, slack, @panel))?.id
}

fn Design.can_hold(self, shape: Shape) -> Bool {
  shape.fits_stack(@layers.size) and shape.is_on(@panel)
}

// Puts a shape in front of the others, and returns its new id, or none if it can't be added.
pub fn Design.add(edit self, shape: Shape) -> ignorable Int? {
  claim (result is none)
    == ((old @shapes).size == most_shapes
      or not shape.fits_stack(@layers.size)
      or not shape.is_on(@panel))
  claim if result is some(id) { @shapes == old @shapes + [Shape { ..shape, id }] }
  claim if result is some(id) {
    every other in old @shapes { other.id != id }
  }

  if @shapes.size == most_shapes or not @can_hold(shape) { return none }
  id = (@shapes.map(other => other.id).max() else 0) + 1
  @shapes.push(Shape { ..shape, id })
  id
}

// Replaces the shape that has the same id.
pub fn Design.update(edit self, shape: Shape) {
  at = @position(shape.id) else return
  if @can_hold(shape) { @shapes[at] = shape }
}

pub fn Design.remove(edit self, id: Int) { @shapes.retain(shape => shape.id != id) }

// Moves a shape toward the front by this many places, if there are that many.
pub fn Design.raise(edit self, id: Int, places: Int) {
  at = @position(id) else return
  if 0 <= at + places < @shapes.size { @shapes.swap(at, at + places) }
}

// The same design on another panel. It fails with the first shape that's in the way.
pub fn Design.resized(self, panel: Panel, fit: Fit) -> Design {
  claim if succeeds {
    result.panel == panel
      and (result.title, result.allowance, result.layers) == (@title, @allowance, @layers)
      and result.order == @order
  }

  // No shape is lost, and no line, dot or channel changes its width.
  claim if succeeds {
    result.shapes.size == @shapes.size
      and every i, shape in @shapes { is_same_but_for_place(result.shapes[i], shape) }
  }

  resizing = Resizing { from: @panel, to: panel, fit }
  Design { ..self, panel, shapes: @shapes.map(shape => resizing.shape(shape)) }
}

pub fn Design.dye_layer(edit self, id: Int, dye: Dye) {
  at = @layers.find_where(layer => layer.id == id) else return
  @layers[at].dye = dye
}

// The new cloth goes underneath, so that the face looks as it did.
pub fn Design.add_layer(edit self) {
  if @layers.size == most_layers { return }
  dye = Dye.all.first_where(each => not @dyes().has(each))
    else panic("there are more dyes than layers")
  id = (@layers.map(layer => layer.id).max() else 0) + 1
  @layers.push(Layer { id, dye })
}

// The cuts stay at their depths, so it's the colors that change places.
pub fn Design.move_layer(edit self, from: Int, to: Int) {
  claim @shapes == old @shapes

  if not (0 <= from < @layers.size and 0 <= to < @layers.size) { return }
  layer = @layers.remove(from)
  @layers.insert(to, layer)
}

// What showed the removed cloth shows the one under it, or the new base. The rest keep their
// colors.
pub fn Design.remove_layer(edit self, id: Int) {
  removed = @layers.find_where(layer => layer.id == id) else return
  if @layers.size == least_layers { return }
  base: Depth = @layers.size - 2
  @layers.remove(removed)
  @shapes = @shapes.map(shape => without_layer(shape, removed, base))
}

fn without_layer(shape: Shape, removed: Size, base: Depth) -> Shape {
  claim result.fits_stack(base + 1) and result.points == shape.points

  channels = shape.channels.map(channel => {
    Channel { ..channel, shows: depth_without(channel.shows, removed, base) }
  })

  Shape { ..shape, fill: depth_without(shape.fill, removed, base), channels }
}

fn depth_without(depth: Depth, removed: Size, base: Depth) -> Depth {
  min(if depth > removed { depth - 1 } else { depth }, base)
}

// Reads a design that was saved, perhaps by someone else. Its shapes and layers are numbered afresh
// unless their ids are sound, since the page tells them apart by those.
pub fn from_json(text: Str) -> Design? {
  var design = try json.try_decode<Design>(text)
  if not are_sound(design.layers.map(layer => layer.id)) { design.layers = numbered(design.dyes()) }
  if not are_sound(design.shapes.map(shape => shape.id)) {
    design.shapes = List.filled_by(design.shapes.size, i => Shape { ..design.shapes[i], id: i + 1 })
  }

  design
}

fn are_sound(ids: [Int]) -> Bool {
  Set.of(ids).size == ids.size and ids.all(id => 0 <= id < 1 << 40)
}
