// The panel's size, and the dialog that changes it.
import widgets/dialog
import ../rules/geometry { in_mm, mm }
import ../rules/panel { Extent, Panel, least_side, most_side }
import ../rules/resizing { Fit }
import ../state/sizing
import ../state/studio
import ./length_field { read_millimetres }
import ./words

pub view PanelSize() {
  <section>
    <h3>
      "Panel"
      <span class="end size">{words.size(studio.panel)}</span>
      <button class="small" on.click={sizing.begin()}>"Change size"</button>
    </h3>
  </section>
}

pub view SizeDialog() {
  var width = "{studio.panel.width / mm}"
  var height = "{studio.panel.height / mm}"
  var fit = Fit.keep
  var problem = ""

  fn submit() {
    (some(across), some(down)) = (read_side(@width), read_side(@height)) else {
      @problem =
        "Each side has to be a whole number from {in_mm(least_side)} to {in_mm(most_side)}."
      return
    }

    sizing.finish(Panel { width: across, height: down }, @fit) catch obstacle {
      @problem = words.refusal(obstacle)
    }
  }

  <dialog.Dialog aria-label="Panel size" on.close={sizing.cancel()}>
    <h2>"Panel size"</h2>
    <form on.submit={submit()} on.input={@problem = ""}>
      <div class="sides">
        <label>"Width, mm" <input inputmode="numeric" value={edit @width}/></label>
        <label>"Height, mm" <input inputmode="numeric" value={edit @height}/></label>
      </div>
      <fieldset aria-label="The drawing">
        for choice in Fit.all {
          <label>
            <input type="radio" name="fit" checked={@fit == choice} on.change={@fit = choice}/>
            {choice.label}
          </label>
        }
      </fieldset>
      <p class="hint">{explanation(@fit)}</p>
      if not @problem.is_empty() { <p class="alert danger" role="alert">{@problem}</p> }
      <footer>
        <button type="button" on.click={sizing.cancel()}>"Cancel"</button>
        <button class="primary">"Set the size"</button>
      </footer>
    </form>
  </dialog.Dialog>
}

table explanation(fit: Fit) -> Str {
  :keep  => "The drawing moves with the panel's middle."
  :scale => "Points and rows spread or close up to fit. Lines, dots and channels keep their widths."
}

fn read_side(text: Str) -> Extent? {
  millimetres = try read_millimetres(text)
  if millimetres != millimetres.round() { return none }
  Extent.of(millimetres.to_int_clamped() * mm)
}
