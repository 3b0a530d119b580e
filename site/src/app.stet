import ./rules/geometry { panel_height, panel_width }
import ./rules/pattern { Pattern }
import ./rules/samples { Sample }
import ./views/face { Face }

var sample = Sample.fish
live design = @sample.design()
live worked = Pattern(@design)

view Page() {
  <main>
    for each in Sample.all { <button on.click={@sample = each}>{each.label}</button> }
    <svg class="face" viewBox="0 0 {panel_width} {panel_height}" role="img" aria-label="The face">
      <Face pattern={@worked} dyes={@design.dyes()} time={@worked.end()}/>
    </svg>
  </main>
}
