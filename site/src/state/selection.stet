// The shape that she is working on, and the changes that she can make to it.
import widgets/toasts
import ../rules/design { most_shapes }
import ../rules/geometry { Point, mm }
import ../rules/shape { Shape }
import ./studio

var id: Int? = none

// This is none once the shape has gone, as it has after an Undo.
pub live shape: Shape? = if @id is some(chosen) { studio.design.shape(chosen) } else { none }

pub fn select(next: Int?) { @id = next }

pub fn change(make_change: fn(Shape) -> Shape) {
  changed = make_change(@shape else return)
  studio.change(design => design.update(changed))
}

// Tells her if the panel is full, and then returns false.
pub fn check_for_room() -> Bool {
  if studio.design.shapes.size < most_shapes { return true }
  toasts.show(
    "A panel can have {most_shapes} shapes. Repeat or mirror one to fill it further.",
    kind: :warning,
  )
  false
}

// Adds a shape to the design, and selects it.
pub fn add(added: Shape) {
  if not check_for_room() { return }
  var next = copy studio.design
  new_id = next.add(added) else panic("a new shape shows only cloths of this stack")
  studio.replace_with(next)
  @id = new_id
}

pub fn duplicate() {
  original = @shape else return
  add(Shape {
    ..original.moved(Point { x: 8 * mm, y: 8 * mm }, studio.panel),
    name: "{original.name} copy",
  })
}

pub fn remove() {
  removed = @shape?.id else return
  studio.change(design => design.remove(removed))
  @id = none
}

pub fn raise(places: Int) {
  raised = @shape?.id else return
  studio.change(design => design.raise(raised, places))
}
