// How a layer's guide is split over sheets of paper.
import ./geometry { Bounds, Loop, Point, bounds, mm }
import ./marks { Mark }
import ./panel { Extent, Panel }

// This much of the panel prints at full size on A4 or Letter paper, sideways.
pub const sheet_width = 240 * mm
pub const sheet_height = 160 * mm
const overlap = 10 * mm

// One sheet's share of a guide. Rows and columns count from 0.
pub data Part { row: Size, column: Size }

// What the sheet has room for, which may run past the panel.
pub fn Part.box(self) -> Bounds {
  claim every point: Point { result.has(point) == is_on_sheet(point, self) }

  (left, top) = (@column * (sheet_width - overlap), @row * (sheet_height - overlap))
  Bounds { left, top, right: left + sheet_width, bottom: top + sheet_height }
}

// The fewest parts that cover a panel, row by row.
pub fn parts(panel: Panel) -> List<Part> {
  // A part is there just if it's first in its row or the one before stops short of the panel's
  // edge, and likewise in its column.
  claim every part: Part {
    result.has(part)
      == ((part.column == 0 or part.column * 23_000 + 1000 < panel.width)
        and (part.row == 0 or part.row * 15_000 + 1000 < panel.height))
  }

  claim every i in 1..result.size {
    (result[i - 1].row, result[i - 1].column) < (result[i].row, result[i].column)
  }

  columns = (panel.width - overlap).ceil_div(sheet_width - overlap)
  rows = (panel.height - overlap).ceil_div(sheet_height - overlap)
  var found = List<Part>()
  for row in 0..rows {
    for column in 0..columns {
      invariant every part: Part {
        found.has(part)
          == ((part.row < row and part.column < columns)
            or (part.row == row and part.column < column))
      }

      found.push(Part { row, column })
    }
  }

  found
}

// Nothing falls between the sheets.
pub proof fn every_point_is_on_a_sheet(panel: Panel, point: Point) {
  require 0 <= point.x <= panel.width and 0 <= point.y <= panel.height
  claim if parts(panel) returns all {
    any part in all { is_on_sheet(point, part) }
  }

  spec home = Part { row: max(point.y - 1001, 0) / 15_000, column: max(point.x - 1001, 0) / 23_000 }
  prove if parts(panel) returns all { all.has(home) and is_on_sheet(point, home) }
}

// Columns begin every 230 mm and rows every 150, and a sheet holds 240 × 160 mm.
pub spec fn is_on_sheet(point: Point, part: Part) -> Bool {
  0 <= point.x - part.column * 23_000 <= 24_000 and 0 <= point.y - part.row * 15_000 <= 16_000
}

// No line is drawn wider than this to each side, and nor is a flag's mark.
const line_reach = mm / 2

// Whether a line through these points, or what it surrounds, could show on the sheet.
pub fn Part.may_show(self, points: [Point]) -> Bool {
  claim every point in points {
    if is_on_sheet(point, self) { result }
  }

  not points.is_empty() and bounds(points).grown(line_reach).overlaps(@box())
}

pub fn Part.may_show_mark(self, mark: Mark) -> Bool {
  claim if is_mark_on_sheet(mark, self) { result }

  match mark {
    :line(line) => @may_show([line.from.at, line.to.at])
    :circle(circle) => bounds([circle.center]).grown(circle.width / 2 + line_reach).overlaps(@box())
  }
}

// An end of the mark is on the sheet, or its center if it's a circle.
pub spec fn is_mark_on_sheet(mark: Mark, part: Part) -> Bool {
  match mark {
    :line(line) => is_on_sheet(line.from.at, part) or is_on_sheet(line.to.at, part)
    :circle(circle) => is_on_sheet(circle.center, part)
  }
}

// Each is kept whole, so that its dashes and its fill are the same on every sheet that has it.
pub fn Part.loops_among(self, loops: [Loop]) -> List<Loop> {
  claim every line in result { loops.has(line) }
  claim every line in loops {
    if any point in line { is_on_sheet(point, self) } { result.has(line) }
  }

  loops.filter(each => @may_show(each))
}

// A mark for lining up two sheets fits in a square of this side.
pub const join_mark_side = 5 * mm

// The centers of those marks. There's one in the top left corner of each overlap, and one in the
// bottom right. So they're far apart, and each is in the border or where four sheets meet.
pub fn join_marks(panel: Panel) -> List<Point> {
  inset = Point { x: join_mark_side / 2, y: join_mark_side / 2 }
  var marks = List<Point>()
  for part in parts(panel) {
    Bounds { left, top, right, bottom } = part.box()
    if part.column == 0 and part.row == 0 { continue }
    marks.push_unique(Point { x: left, y: top }.plus(inset))
    if part.column > 0 {
      marks.push_unique(
        Point { x: left + overlap, y: end_of(top, bottom, panel.height) }.minus(inset)
      )
    }

    if part.row > 0 {
      marks.push_unique(
        Point { x: end_of(left, right, panel.width), y: top + overlap }.minus(inset)
      )
    }
  }

  marks
}

// Where a part ends, one way. If it's little more than its overlap, it makes do with the marks
// there.
fn end_of(start: Int, end: Int, side: Extent) -> Int {
  if side < start + overlap + join_mark_side { start + overlap } else { min(end, side) }
}
