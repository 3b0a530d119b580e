// Where the cross section is taken. It follows the work until she moves it herself.
import ../rules/aiming { line_for_cut, line_for_shape }
import ../rules/panel { Panel }
import ../rules/section { Line }
import ./room
import ./selection
import ./studio

var choice: (Line, Panel)? = none

// The drawing moves when the panel's size changes, so a line holds only for the panel that it was
// on.
pub live chosen: Line? = if @choice is some((line, panel)) and panel == studio.panel {
  line
} else {
  none
}

live cut_in_hand: Int = room.step?.cut else 0

live following: Line = if room.mode is :design and selection.shape is some(shape) {
  line_for_shape(studio.pattern, shape)
} else {
  line_for_cut(studio.design, studio.pattern, @cut_in_hand)
}

pub live line: Line = @chosen else @following

pub fn choose(next: Line?) { @choice = next.map(line => (line, studio.panel)) }
