// The face of the panel. Each layer is drawn whole, with its holes, over those below it. So what
// shows at a point is the topmost cloth there, as it is on the table.
import ../rules/dye { Dye }
import ../rules/geometry { Point }
import ../rules/pattern { Pattern, Step }
import ./paths

// This goes inside an <svg> whose units are the panel's.
pub view Face(pattern: Pattern, dyes: [Dye], time: Int) {
  for layer in reverse 0..min(pattern.layer_count, dyes.size) {
    <ClothLayer
      pattern={pattern}
      layer={layer}
      dye={dyes[layer]}
      time={pattern.time_for(layer, time)}
    />
  }
}

view ClothLayer(pattern: Pattern, layer: Size, dye: Dye, time: Int) {
  <path
    class="cloth"
    data-layer={layer}
    fill={dye.color}
    fill-rule="evenodd"
    d={paths.whole(pattern.panel) + paths.loops(pattern.cloth(layer, time).holes)}
  />
  <path
    class="stitches"
    stroke={dye.thread}
    d={seams(pattern, layer, time).map(paths.line).join("")}
  />
}

// As much of each seam in a layer as has been sewn.
fn seams(pattern: Pattern, layer: Size, time: Int) -> List<List<Point>> {
  var sewn = List<List<Point>>()
  for position, cut in pattern.cuts {
    percent = Step { cut: position, act: :sew }.done_by(time)
    if cut.layer != layer or percent == 0 { continue }
    for edge in cut.edges { sewn.push(paths.part_of(edge.fold, percent)) }
  }

  sewn
}
