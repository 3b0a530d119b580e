import ../state/crosshair

// The crosshair takes the keys for as long as this has the focus, and only then is either seen.
pub view CrosshairKeys(edit is_active: Bool, on.key) {
  <div
    id="crosshair-keys"
    role="application"
    tabindex="0"
    aria-label="Point with the keys"
    on.focus={
      @is_active = true
      on.key()
    }
    on.blur={
      @is_active = false
      crosshair.put_away()
    }
    on.keydown={
      if not crosshair.press(event) { return }
      event.prevent_default()
      event.stop_propagation()
      on.key()
    }
  >
    "Arrows move, and faster with Shift. Space clicks, takes hold or lets go. "
    "A adds or removes a point."
  </div>
}

// This goes inside an <svg> whose units are the panel's.
pub view Crosshair(scale: F64) {
  <g class="crosshair" transform="translate({crosshair.at.x} {crosshair.at.y}) scale({scale})">
    <path class="shadow" d={arms}/>
    <path d={arms}/>
  </g>
}

const arms = "M-600 0H-100M100 0H600M0-600V-100M0 100V600"
