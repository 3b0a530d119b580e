import ./typing { typing }

// A name that is kept when she leaves the field, unless it's blank.
pub view NameField(label: Str, name: Str, on.rename: Text) {
  live typed = typing(on.accept: if not value.is_blank() { on.rename(value.trim()) })

  <input
    class="name-field"
    aria-label={label}
    maxlength="40"
    value={@typed.text else name}
    on.input={@typed.set(value)}
    on.change={@typed.accept()}
    on.blur={@typed.set(none)}
  />
}
