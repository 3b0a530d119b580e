import icons { Icon }
import widgets/toasts
import ../rules/geometry { in_mm, mm, rounded }

const step = mm / 2

// A length to type in millimetres, or to change by half a millimetre at a time.
pub view LengthField(label: Str, length: Size, least: Size, most: Size, on.set: Int) {
  var typed: Text? = none

  fn set(next: Int) {
    @typed = none
    on.set(next.clamp(least, most))
  }

  fn accept(text: Str) {
    @typed = none
    if read_length(text) is some(next) and least <= next <= most { return on.set(next) }
    toasts.show("{label} has to be from {in_mm(least)} to {in_mm(most)}.", kind: :warning)
  }

  <span class="length">
    <button
      class="icon small"
      aria-label="Decrease {label}"
      disabled={length <= least}
      on.click={set(length - step)}
    >
      <Icon name={icons.minus}/>
    </button>
    <input
      inputmode="decimal"
      aria-label={label}
      value={@typed else in_mm(length).replace(" mm", "")}
      on.input={@typed = value}
      on.change={accept(value)}
      on.blur={@typed = none}
      on.keydown.up.prevent={set(length + step)}
      on.keydown.down.prevent={set(length - step)}
    />
    <small>"mm"</small>
    <button
      class="icon small"
      aria-label="Increase {label}"
      disabled={length >= most}
      on.click={set(length + step)}
    >
      <Icon name={icons.plus}/>
    </button>
  </span>
}

// Takes a decimal comma too, and rounds to a tenth of a millimetre.
fn read_length(text: Str) -> Int? {
  millimetres = try text.replace(",", ".").replace("mm", "").trim().to_float()
  if 0.0 <= millimetres <= 1000.0 { rounded(millimetres * 10.0) * mm / 10 } else { none }
}
