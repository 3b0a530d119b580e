import ../rules/cloth { topmost }
import ../rules/geometry { Point }
import ../state/room
import ../state/studio
import ./swatch { Swatch }
import ./words

// Names the cloth that shows at a point, since two layers may be of the same color.
pub view Probe(point: Point) {
  live stack = studio.pattern.stack(room.time)

  if topmost(@stack, point) is some(layer) {
    <p class="probe"><Swatch dye={studio.dyes[layer]}/>{words.layer_name(studio.design, layer)}</p>
  }
}
