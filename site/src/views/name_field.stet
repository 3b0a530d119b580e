// A name that is kept when she leaves the field, unless it's blank.
pub view NameField(label: Str, name: Str, on.rename: Text) {
  var typed: Text? = none

  fn accept(text: Str) {
    @typed = none
    if not text.is_blank() { on.rename(text.trim()) }
  }

  <input
    class="name-field"
    aria-label={label}
    maxlength="40"
    value={@typed else name}
    on.input={@typed = value}
    on.change={accept(value)}
    on.blur={@typed = none}
  />
}
