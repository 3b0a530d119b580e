import ../rules/shape { Shape }
import ../state/pen
import ../state/selection
import ../state/studio

pub view ShapeList() {
  <section>
    <h3>"Shapes"</h3>
    if studio.design.shapes.is_empty() {
      <p class="hint">"There are none yet. Choose Outline, Line or Dot, and draw on the cloth."</p>
    }
    <ul class="shapes">
      for shape in studio.design.shapes {
        <li>
          <button
            class="small"
            on.click={
              pen.pick_up(none)
              selection.select(shape.id)
            }
          >
            <Rings shape={shape}/>{shape.name}
          </button>
        </li>
      }
    </ul>
  </section>
}

// A shape's colors, as a small target.
view Rings(shape: Shape) {
  live rings = shape.rings()

  <svg viewBox="-10 -10 20 20" aria-hidden="true">
    for i, ring in reverse @rings key i {
      <circle r={10.0 * F64(i + 2) / F64(@rings.size + 1)} fill={studio.dyes[ring.shows].color}/>
    }
  </svg>
}
