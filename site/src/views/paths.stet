// Writes lines as the `d` of an SVG path.
import ../rules/geometry { Loop, Point, rounded }
import ../rules/panel { Panel }

pub fn whole(panel: Panel) -> Text {
  "M0 0 {panel.width} 0 {panel.width} {panel.height} 0 {panel.height}Z"
}

pub fn line(points: [Point]) -> Text {
  var path = ""
  for i, point in points {
    path.add("{if i == 0 { "M" } else { " " }}{point.x} {point.y}")
  }

  path
}

pub fn loops(all: [Loop]) -> Text { all.map(points => "{line(points)}Z").join("") }

pub fn circle(center: Point, width: Int) -> Text {
  points = List.filled_by(24, i => {
    (angle, radius) = (F64(15 * i).to_radians(), F64(width) / 2.0)
    center.plus(Point { x: rounded(radius * angle.cos()), y: rounded(radius * angle.sin()) })
  })

  loops([points])
}

// The first part of the way round a loop.
pub fn part_of(points: Loop, percent: Size) -> List<Point> {
  if percent >= 100 {
    points + points.first_items(1).list()
  } else {
    points.first_items(points.size * percent / 100).list()
  }
}
