// Where the cross section goes, when she hasn't placed it herself.
import ./flags { worst_spot }
import ./pattern { Pattern }
import ./design { Design }
import ./section { Line, line_across, line_into }
import ./shape { Shape }

pub fn line_for_shape(pattern: Pattern, shape: Shape) -> Line {
  for flag in pattern.flags {
    if flag.shape_ids().has(shape.id) { return line_across(flag.spot(), pattern.panel) }
  }

  line_into(shape.line(), pattern.panel, margin: shape.reach())
}

// Across the cut's narrow place if it has one. Otherwise it's where the shape was first cut, so
// that the layers can be seen to open there one after another.
pub fn line_for_cut(design: Design, pattern: Pattern, position: Int) -> Line {
  cut = pattern.cuts.get(position) else return line_into([design.panel.middle()], design.panel)
  if worst_spot(cut.pinches) is some(pinch) { return line_across(pinch, design.panel) }
  first = pattern.cuts.first_where(other => other.shape == cut.shape) else never
  line_into(first.edges[0].fold, design.panel)
}
