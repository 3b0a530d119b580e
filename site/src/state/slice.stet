// Where the cross section is taken. It follows the work until she moves it herself.
import ../rules/flags { worst_spot }
import ../rules/geometry { Point, panel_height, panel_width }
import ../rules/pattern { Pattern }
import ../rules/section { Line, line_across, line_into }
import ./room
import ./selection
import ./studio

pub var chosen: Line? = none

// This is the cut of the next step or, while she's designing, the selected shape's first one.
live cut_in_hand: Int = if room.mode is :steps {
  room.step?.cut else 0
} else {
  studio.pattern.cuts.find_where(cut => cut.points.any(point => point.shape == selection.shape?.id))
    else 0
}

pub live line: Line = @chosen else line_for(studio.pattern, @cut_in_hand)

// Across the cut's narrow place if it has one. Otherwise it's where the shape was first cut, so
// that the layers can be seen to open there one after another.
fn line_for(pattern: Pattern, position: Int) -> Line {
  cut = pattern.cuts.get(position)
    else return line_into([Point { x: panel_width / 2, y: panel_height / 2 }])
  if worst_spot(cut.pinches) is some(pinch) { return line_across(pinch) }
  first = pattern.cuts.first_where(other => other.shape == cut.shape) else cut
  line_into(first.edges[0].fold)
}

pub fn choose(line: Line?) { @chosen = line }
