// A name that is kept when she leaves the field, unless it's blank.
pub view NameField(label: Str, name: Str, on.rename: Text) {
  var typed: Text? = none

  fn accept(text: Str) {
    @typed = none
    if not text.is_blank() { on.rename(text.trim()) }
  }

  // A press on the face may remove the field, which then gets no change.
  task accept_at_press {
    run while @typed is not none

    await Window.wait_for_press_outside(":focus")
    accept(copy (@typed else return))
  }

  <input
    class="name-field"
    aria-label={label}
    maxlength="40"
    value={@typed else name}
    on.input={@typed = value}
    on.change={accept(value)}
    on.blur={@typed = none}
  />
}
