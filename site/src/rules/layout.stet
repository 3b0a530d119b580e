// Finds room for numbers on a layer's guide. They're laid out once for all its sheets, so that the
// overlaps agree.
import ./geometry { Bounds, Point, bounds, mm }
import ./panel { Panel }
import ./sheets { Part, join_marks, join_mark_side, parts }

// A cut has its number within its layer, and a flag the one that it has in the summary.
pub type Subject = cut(Int) | flag(Int)

// A number that's centered `at` one place, and is about what's at `target`.
pub data Label { subject: Subject, at: Point, target: Point }

pub fn Label.text(self) -> Text {
  match @subject {
    :cut(number) | :flag(number) => "{number}"
  }
}

// A flag's number is on a badge, and this takes in its white rim.
fn Label.half_width(self) -> Int {
  digits = @text().size
  if @subject is :cut(_) { 100 * digits + 35 } else { max(270, 100 * digits + 60) }
}

pub fn Label.box(self) -> Bounds {
  across = @half_width()
  down = if @subject is :cut(_) { 165 } else { 270 }
  Bounds { left: @at.x - across, top: @at.y - down, right: @at.x + across, bottom: @at.y + down }
}

// `taken` has the boxes of the numbers and the join marks, by the squares that their middles are
// in. `ink` has the square millimetres that a line goes through.
pub type Layout {
  pub readonly labels: List<Label> = [],
  parts: List<Part>,
  taken: Map<Int, List<Bounds>> = Map(),
  ink: Set<Int>,
}

// No box is as wide as this, so it can overlap only those in its own square and the next ones.
const square_side = 10 * mm

fn square_at(x: Int, y: Int, side: Int) -> Int { y / side * 1000 + x / side }

pub fn Layout.new(panel: Panel, inked: [Point]) -> Layout {
  var layout = Layout {
    parts: parts(panel),
    ink: Set.of(inked.map(point => square_at(point.x, point.y, mm))),
  }

  for mark in join_marks(panel) { layout.reserve(bounds([mark]).grown(join_mark_side / 2)) }
  layout
}

fn Layout.reserve(edit self, box: Bounds) {
  @taken.get_or_insert(square_at(box.middle().x, box.middle().y, square_side), []).push(box)
}

pub fn Layout.add(edit self, label: Label) {
  claim @labels == old @labels + [label]

  @reserve(label.box())
  @labels.push(label)
}

// Whether a label would be clear of the others, and whole on each sheet that it touches. `homes`
// has the sheets that its subject is on, and it may touch no other.
pub fn Layout.has_room_for(self, label: Label, homes: [Part]) -> Bool {
  (box, at) = (label.box(), label.at)
  for y in [at.y - square_side, at.y, at.y + square_side] {
    for x in [at.x - square_side, at.x, at.x + square_side] {
      others = @taken.get(square_at(x, y, square_side)) else continue
      if others.any(other => other.overlaps(box)) { return false }
    }
  }

  @parts.all(part => not part.box().overlaps(box) or (part.box().holds(box) and homes.has(part)))
}

// Of the choices that have room, the first with the least ink under it and round it. That hides
// little, and is the least likely to be taken for a neighbor's number.
pub fn Layout.clearest(self, choices: [Label], homes: [Part]) -> Label? {
  claim if result is some(label) { choices.has(label) }

  choices
    .filter(label => @has_room_for(label, homes))
    .min_by(label => @ink_under(label.box().grown(2 * mm)))
}

// Whether there's bare cloth on the far side of a label, so that only its own line is beside it.
pub fn Layout.stands_apart(self, label: Label) -> Bool {
  @ink_under(Label { ..label, at: label.target.toward(label.at, 1.7) }.box()) == 0
}

fn Layout.ink_under(self, box: Bounds) -> Int {
  var count = 0
  for y in box.top / mm..=box.bottom / mm {
    for x in box.left / mm..=box.right / mm {
      if @ink.has(square_at(x * mm, y * mm, mm)) { count += 1 }
    }
  }

  count
}

const search_step = 2 * mm

// The same label, moved to about the nearest room on a sheet. On one that's full it has to overlap.
pub fn Layout.nearest_room(self, wanted: Label, part: Part, homes: [Part]) -> Label {
  claim result.subject == wanted.subject and part.box().holds(result.box())

  room = part.box().grown(-wanted.half_width() - mm)
  start = Point {
    x: min(max(wanted.at.x, room.left), room.right),
    y: min(max(wanted.at.y, room.top), room.bottom),
  }

  for ring in 0..=(room.right - room.left) / search_step {
    for down in -ring..=ring {
      sides = if down.abs() == ring {
        List.filled_by(2 * ring + 1, i => i - ring)
      } else {
        [-ring, ring].list()
      }

      for across in sides {
        at = start.plus(Point { x: across * search_step, y: down * search_step })
        if room.has(at) and @has_room_for(Label { ..wanted, at }, homes) {
          return Label { ..wanted, at }
        }
      }
    }
  }

  Label { ..wanted, at: start }
}
