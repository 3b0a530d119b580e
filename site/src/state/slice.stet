// Where the cross section is taken. It follows the work until she moves it herself.
import ../rules/flags { worst_spot }
import ../rules/panel { Panel }
import ../rules/section { Line, line_across, line_into }
import ../rules/shape { Shape }
import ./room
import ./selection
import ./studio

var choice: (Line, Panel)? = none

// The drawing moves when the panel's size changes, so a line holds only for the panel that it was
// on.
pub live chosen: Line? = if @choice is some((line, panel)) and panel == studio.panel {
  line
} else {
  none
}

live cut_in_hand: Int = room.step?.cut else 0

live following: Line = if room.mode is :design and selection.shape is some(shape) {
  line_for_shape(shape)
} else {
  line_for_cut(@cut_in_hand)
}

pub live line: Line = @chosen else @following

pub fn choose(next: Line?) { @choice = next.map(line => (line, studio.panel)) }

fn line_for_shape(shape: Shape) -> Line {
  for flag in studio.pattern.flags {
    if flag.shape_ids().has(shape.id) { return line_across(flag.spot(), studio.panel) }
  }

  line_into(shape.line(), studio.panel, margin: shape.reach())
}

// Across the cut's narrow place if it has one. Otherwise it's where the shape was first cut, so
// that the layers can be seen to open there one after another.
fn line_for_cut(position: Int) -> Line {
  cut = studio.pattern.cuts.get(position)
    else return line_into([studio.panel.middle()], studio.panel)
  if worst_spot(cut.pinches) is some(pinch) { return line_across(pinch, studio.panel) }
  first = studio.pattern.cuts.first_where(other => other.shape == cut.shape) else never
  line_into(first.edges[0].fold, studio.panel)
}
