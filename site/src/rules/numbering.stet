// Numbers the cuts and the flags on a layer's guide.
import ./cuts { Cut, Edge }
import ./flags { Flag, worst_spot }
import ./geometry { Loop, Point, rounded }
import ./layout { Label, Layout, Subject }
import ./panel { Panel }
import ./sheets { Part, is_mark_on_sheet, is_on_sheet, parts }

// `cuts` has the layer's, and `flags` the whole design's. The numbers that a sheet can't do without
// are placed first, and then one for each other opening that has room.
pub fn labels_for(panel: Panel, layer: Int, cuts: [Cut], flags: [Flag]) -> List<Label> {
  // A sheet has the whole number of each cut and flag that's on it.
  claim every part in parts(panel) {
    every cut in cuts {
      if is_cut_on_sheet(cut, part) { shows_number(result, :cut(cut.number), part) }
    }
  }

  claim every part in parts(panel) {
    every i, flag in flags {
      if flag.cause.layer == layer and any mark in flag.marks { is_mark_on_sheet(mark, part) } {
        shows_number(result, :flag(i + 1), part)
      }
    }
  }

  var layout = Layout(panel, inked_points(cuts))
  sheets = parts(panel)
  homes = cuts.map(cut => sheets.filter(part => has_line_on(cut, part)))
  for i, cut in cuts { number_cut(edit layout, cut, homes[i]) }
  for i, flag in flags {
    if flag.cause.layer == layer { number_flag(edit layout, i + 1, flag, sheets) }
  }

  for i, cut in cuts { number_openings(edit layout, cut, homes[i]) }
  layout.labels
}

spec fn is_cut_on_sheet(cut: Cut, part: Part) -> Bool {
  any edge in cut.edges {
    (any point in edge.fold { is_on_sheet(point, part) })
      or any point in edge.cutting_line { is_on_sheet(point, part) }
  }
}

spec fn shows_number(labels: [Label], subject: Subject, part: Part) -> Bool {
  any label in labels { label.subject == subject and part.box().holds(label.box()) }
}

fn inked_points(cuts: [Cut]) -> List<Point> {
  cuts.flat_map(cut => {
    cut.edges.flat_map(edge => edge.fold + edge.cutting_line) + cut.marks.map(mark => mark.middle())
  })
}

fn has_line_on(cut: Cut, part: Part) -> Bool {
  claim if is_cut_on_sheet(cut, part) { result }

  cut.edges.any(edge => crosses(edge.fold, part) or crosses(edge.cutting_line, part))
}

// A loop can go right round a sheet, and have no line on it.
fn crosses(line: Loop, part: Part) -> Bool {
  part.may_show(line)
    and line.size.any_below(i => part.may_show([line[i], line[(i + 1) % line.size]]))
}

fn is_numbered(labels: [Label], subject: Subject, part: Part) -> Bool {
  labels.any(label => label.subject == subject and part.box().holds(label.box()))
}

fn within(part: Part, choices: [Label]) -> List<Label> {
  choices.filter(label => part.box().holds(label.box()))
}

fn number_cut(edit layout: Layout, cut: Cut, homes: [Part]) {
  claim every label in old layout.labels { layout.labels.has(label) }
  claim every part in homes { shows_number(layout.labels, :cut(cut.number), part) }

  subject = Subject.cut(cut.number)
  for part in homes {
    if is_numbered(layout.labels, subject, part) { continue }
    layout.add(cut_label(layout, subject, cut, part, homes))
  }
}

// It goes over an opening, or else beside a fold. Where it would be as near another cut's line, it
// stands further off, and the guide joins it to its own.
fn cut_label(layout: Layout, subject: Subject, cut: Cut, part: Part, homes: [Part]) -> Label {
  claim result.subject == subject and part.box().holds(result.box())

  tops = cut.edges.filter(edge => not edge.is_island).map(edge => above(subject, edge))
  if layout.clearest(within(part, tops), homes) is some(label) { return label }
  sides = within(part, cut.edges.flat_map(edge => beside(subject, edge)))
  layout.clearest(sides.filter(label => layout.stands_apart(label)), homes)
    else pointing_at(layout, subject, farthest_onto(part, cut), part, homes)
}

fn pointing_at(
  layout: Layout,
  subject: Subject,
  target: Point,
  part: Part,
  homes: [Part],
) -> Label {
  claim result.subject == subject and part.box().holds(result.box())

  choices = around(subject, target)
  layout.clearest(within(part, choices), homes) else layout.nearest_room(choices[0], part, homes)
}

fn number_openings(edit layout: Layout, cut: Cut, homes: [Part]) {
  claim every label in old layout.labels { layout.labels.has(label) }

  subject = Subject.cut(cut.number)
  targets = layout.labels.filter(label => label.subject == subject).map(label => label.target)
  for edge in cut.edges {
    if edge.is_island { continue }
    if layout.has_room_for(above(subject, edge), homes) {
      layout.add(above(subject, edge))
    } else if not targets.any(target => edge.fold.has(target)) {
      layout.add(layout.clearest(beside(subject, edge), homes) else continue)
    }
  }
}

// A fold starts at its highest point.
fn above(subject: Subject, edge: Edge) -> Label {
  Label { subject, at: edge.fold[0].minus(Point { x: 0, y: 170 }), target: edge.fold[0] }
}

// Places on the cloth, every few millimetres along a fold.
fn beside(subject: Subject, edge: Edge) -> List<Label> {
  List.filled_by(edge.fold.size.ceil_div(5), i => {
    target = edge.fold[5 * i]
    along = edge.fold[(5 * i + 1) % edge.fold.size].minus(target)
    Label { subject, at: target.stepped(target.plus(along.turned()), 240.0), target }
  })
}

// The point of a cut's lines that's farthest onto a sheet, which may be just short of it.
fn farthest_onto(part: Part, cut: Cut) -> Point {
  box = part.box()
  cut.edges.flat_map(edge => edge.fold + edge.cutting_line).max_by(point => {
    min(min(point.x - box.left, box.right - point.x), min(point.y - box.top, box.bottom - point.y))
  }) else panic("a cut that's on a sheet has a line")
}

fn number_flag(edit layout: Layout, number: Int, flag: Flag, sheets: [Part]) {
  claim every label in old layout.labels { layout.labels.has(label) }
  claim every part in sheets {
    if any mark in flag.marks { is_mark_on_sheet(mark, part) } {
      shows_number(layout.labels, :flag(number), part)
    }
  }

  subject = Subject.flag(number)
  homes = sheets.filter(part => flag.marks.any(mark => part.may_show_mark(mark)))
  for done, part in homes {
    invariant every i in 0..done { shows_number(layout.labels, subject, homes[i]) }

    if is_numbered(layout.labels, subject, part) { continue }
    spot = worst_spot(flag.marks.filter(mark => part.box().has(mark.middle())))
      else flag.marks.first_where(mark => part.may_show_mark(mark))
      else panic("the flag is on this sheet")
    layout.add(pointing_at(layout, subject, spot.middle(), part, homes))
  }
}

// Places on three rings round a target, from the nearest outward.
fn around(subject: Subject, target: Point) -> List<Label> {
  List.filled_by(48, i => {
    (angle, radius) = ((22.5 * F64(i)).to_radians(), F64(700 + i / 16 * 300))
    offset = Point { x: rounded(radius * angle.cos()), y: rounded(-radius * angle.sin()) }
    Label { subject, at: target.plus(offset), target }
  })
}
