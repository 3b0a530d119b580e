// Stet presses a button only once for a held Enter, so no test of the page would miss that key
// here.
test "at a flag, a key that goes on is stopped if it's held, and not if it's freshly pressed" {
  key = each("ArrowRight", "Enter", "p", "P")
  expect would_overrun_flag(KeyEvent { key, repeat: true }, true)
  expect not would_overrun_flag(KeyEvent { key, repeat: false }, true)
  expect not would_overrun_flag(KeyEvent { key, repeat: true }, false)
  expect not would_overrun_flag(KeyEvent { key, repeat: true, in_text_field: true }, true)
}
