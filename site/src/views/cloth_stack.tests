import json
import test_tabs { css, open_tab, role }
import ../visitor { black, colors_at, crowded, green, open_with, red, window, yellow }

with test_tabs

// These are outside the window, in its channel and inside it.
const places = [30.0, 47.0, 65.0]

test "choosing a color changes that layer alone, and can be undone and redone" {
  tab = open_with(window())
  tab.click("Layer 2 color")
  tab.click(role(:option, "black"))
  expect colors_at(tab, places, 65) == [red, black, green]
  tab.click("Undo")
  expect colors_at(tab, places, 65) == [red, yellow, green] and tab.is_disabled("Undo")
  tab.click("Redo")
  tab.reload()
  expect colors_at(tab, places, 65) == [red, black, green]
}

test "moving the top cloth down the stack swaps two colors" {
  tab = open_with(window())
  tab.press_in(css(".cloths > li:first-child > button"), "space")
  tab.press("down")
  tab.press("space")
  expect colors_at(tab, places, 65) == [yellow, red, green]
}

test "a stack has from two to five cloths" {
  tab = open_with(window())
  tab.click("Add a cloth")
  expect tab.is_disabled("Add a cloth") and colors_at(tab, places, 65) == [red, yellow, green]
  tab.click("Remove Layer 3")
  expect colors_at(tab, places, 65) == [red, yellow, black]
  tab.click("Remove Base")
  tab.click("Remove Base")
  expect tab.is_disabled("Remove Base") and colors_at(tab, places, 65) == [red, yellow, yellow]
}

test "an allowance can be typed with a comma, and one that makes no sense is refused" {
  tab = open_with(window())
  field = role(:field, "Folding allowance")
  for typed in ["2,5", "wide", "9", "", "NaN"] {
    tab.type(field, typed)
    tab.press("enter")
    expect tab.value(field) == "2.5" and tab.has_text(css(".panel"), "needs to be 5 mm wide.")
  }

  expect tab.has_text(css(".toasts"), "Folding allowance has to be from 1 mm to 4 mm.")
}

test "a new color keeps her place in the work, and a new allowance rewinds it" {
  tab = open_with(window())
  tab.click("Step through")
  tab.type("Steps done", "4")
  tab.click("Design")
  tab.click("Add a cloth")
  tab.click("Step through")
  expect tab.value("Steps done") == "4"
  tab.click("Design")
  tab.click("Increase Folding allowance")
  tab.click("Step through")
  expect tab.value("Steps done") == "0"
}

test "a change in another tab shows here, and can't be undone from here" {
  tab = open_with(window())
  tab.click("Add a cloth")
  open_tab("/").click("Remove Layer 2")
  expect colors_at(tab, places, 65) == [red, green, green] and tab.is_disabled("Undo")
}

test "a tab that slept through another's work doesn't write over it" {
  tab = open_with(window())
  tab.store(:local, "design", json.encode(crowded()), is_heard: false)
  tab.click("Add a cloth")
  tab.reload()
  expect tab.texts(css(".shapes li")) == ["Alone", "Left", "Right"]
}

test "she can go on working when the browser won't save" {
  tab = open_with(window())
  tab.set_storage_full(true)
  tab.click("Remove Layer 2")
  expect colors_at(tab, places, 65) == [red, green, green]
}

test "the guides have the allowance that she typed just before she printed" {
  tab = open_with(window())
  tab.type(role(:field, "Folding allowance"), "3")
  tab.press("ctrl+p")
  expect tab.has_text(css(".guide header"), "turn under 3 mm")
}
