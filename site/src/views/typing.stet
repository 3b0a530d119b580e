import router

// What she has typed in a field, until it's accepted. `text` is none while there's nothing.
pub helper typing(on.accept: Text) {
  pub var text: Text? = none

  pub fn set(next: Text?) { @text = next }
  pub fn accept() { on.accept(@text.take() else return) }

  // A press on the face may remove the field, which then gets no change.
  task accept_at_press {
    run while @text is not none

    await Window.wait_for_press_outside(":focus")
    accept()
  }

  task ask_before_losing_text {
    run while @text is not none

    await router.ask_before_leaving("Leave without keeping what you typed?")
  }
}
