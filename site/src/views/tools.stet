import icons { Icon }
import ../rules/drafting { Kind }
import ../state/pen
import ../state/selection

pub view Tools() {
  <div class="tools segmented" role="group" aria-label="Tool">
    <button aria-pressed={pen.kind is none} on.click={pen.pick_up(none)}>
      <Icon name={icons.mouse_pointer_2}/>"Select"
    </button>
    for kind in Kind.all {
      <button aria-pressed={pen.kind == kind} on.click={pen.pick_up(kind)}>
        match kind {
          :outline => <Icon name={icons.pentagon}/>
          :line => <Icon name={icons.spline}/>
          :dot => <Icon name={icons.circle_dot}/>
        }
        {kind.label}
      </button>
    }
  </div>
  <div class="advice">
    if pen.corners.is_empty() {
      <p class="hint">{advice(pen.kind, selection.shape is not none)}</p>
    } else {
      <p class="hint">"{pen.corners.size.with_noun("corner")} so far"</p>
      <button class="small" on.click={pen.take_back_corner()}>"Take one back"</button>
      <button class="small primary" disabled={not pen.can_finish} on.click={pen.finish()}>
        "Finish"
      </button>
    }
  </div>
}

table advice(kind: Kind?, has_selection: Bool) -> Str {
  some(:outline) | _     => "Drag round a shape freehand, or click its corners one by one."
  some(:line)    | _     => "Drag a line freehand, or click its corners one by one."
  some(:dot)     | _     => "Click where the dot should go."
  none           | true  => "Drag the shape or its points. Double-click its line to add a point, or a point to remove it."
  none           | false => "Click a shape to set its channels, or draw your own. Then step through to see it cut and sewn."
}
