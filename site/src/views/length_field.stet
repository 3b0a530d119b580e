import icons { Icon }
import widgets/toasts
import ../rules/geometry { in_mm, mm, rounded }
import ./typing { typing }

const step = mm / 2

// A length to type in millimetres, or to change by half a millimetre at a time.
pub view LengthField(label: Str, length: Size, least: Size, most: Size, on.set: Int) {
  live typed = typing(on.accept: accept(value))

  fn change_by(amount: Int) {
    shown = read_length(@typed.text else "") else length
    @typed.set(none)
    on.set((shown + amount).clamp(least, most))
  }

  fn accept(text: Str) {
    if read_length(text) is some(next) and least <= next <= most { return on.set(next) }
    toasts.show("{label} has to be from {in_mm(least)} to {in_mm(most)}.", kind: :warning)
  }

  <span class="length">
    <button
      class="icon small"
      aria-label="Decrease {label}"
      disabled={length <= least}
      on.click={change_by(-step)}
    >
      <Icon name={icons.minus}/>
    </button>
    <input
      inputmode="decimal"
      aria-label={label}
      value={@typed.text else in_mm(length).replace(" mm", "")}
      on.input={@typed.set(value)}
      on.change={@typed.accept()}
      on.blur={@typed.set(none)}
      on.keydown.up.prevent={change_by(step)}
      on.keydown.down.prevent={change_by(-step)}
    />
    <small>"mm"</small>
    <button
      class="icon small"
      aria-label="Increase {label}"
      disabled={length >= most}
      on.click={change_by(step)}
    >
      <Icon name={icons.plus}/>
    </button>
  </span>
}

// Rounds to a tenth of a millimetre.
fn read_length(text: Str) -> Int? { rounded((try read_millimetres(text)) * 10.0) * mm / 10 }

// Takes a decimal comma too.
pub fn read_millimetres(text: Str) -> F64? {
  millimetres = try text.replace(",", ".").replace("mm", "").trim().to_float()
  if 0.0 <= millimetres <= 1000.0 { millimetres } else { none }
}
