import json
import test_tabs { css, open_blank_tab }
import ../visitor { crowded, open_with, window }

with test_tabs

test "an edit, Undo or Redo on a design that's out of date shows the newer one instead" {
  tab = open_with(window())
  for control in ["Add a cloth", "Remove Base", "Undo"] { tab.click(control) }
  newer = json.encode(crowded())
  tab.store(:local, "design", newer, is_heard: false)
  tab.click(each("Increase Folding allowance", "Undo", "Redo"))
  expect tab.stored(:local, "design") == newer
  expect tab.texts(css(".shapes li")) == ["Alone", "Left", "Right"]
  expect tab.has_text(css(".toasts"), "changed in another tab")
  expect tab.is_disabled("Undo") and tab.is_disabled("Redo")
}

test "edits that the browser won't save still add up, and are saved once it will" {
  tab = open_with(window())
  for is_full in [true, true, false] {
    tab.set_storage_full(is_full)
    tab.click("Increase Folding allowance")
  }

  tab.reload()
  expect tab.has_text(css(".panel"), "needs to be 7 mm wide.")
}

test "the first edit is saved, though storage was empty or couldn't be read" {
  set_time_limit(120s)
  tab = open_blank_tab()
  if each(false, true) { tab.store(:local, "design", "[1, 2") }
  tab.visit("/")
  tab.click("Decrease Folding allowance")
  tab.reload()
  expect tab.has_text(css(".panel"), "needs to be 2 mm wide.")
}
