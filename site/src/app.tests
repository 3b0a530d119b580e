import test_tabs { css, open_tab, role, wait }
import ./visitor {
  colors_at, crowded, drag_through, green, hold_through, open_steps, open_with, red, window, yellow,
}

with test_tabs

// This is the example in README.md.
test "she mends the Reef fish's narrow strip, plays it through and gets its guides" {
  set_time_limit(180s)
  tab = open_tab("/")
  tab.set_frame_rate(4)
  expect tab.texts(css(".verdict, .flags strong"))
    == ["1 place too narrow to hem", "1.9 mm strip in layer 1, red"]
  tab.click("Adjust Bubbles")
  expect tab.value("Middle width") == "7"
  tab.type("Middle width", "4.5")
  tab.press("enter")
  expect tab.texts(css(".verdict")) == ["Every strip and channel has its 3 mm"]

  tab.click("Step through")
  expect tab.is_visible("Next: step 1 of 39")
  tab.click("Play")
  wait(50s)
  expect tab.is_visible("The mola is finished")

  tab.click("Print guides")
  expect tab.texts(css(".sheet h2"))
    == ["Reef fish", "Layer 1, red", "Layer 2, yellow", "Layer 3, turquoise", "Base, black"]
}

test "the arrows move a shape that was clicked on the face, half a millimetre at a time" {
  tab = open_with(crowded())
  drag_through(tab, [(50, 25)])
  tab.press("right")
  expect tab.texts(css(".flags strong")) == ["2.5 mm strip in layer 1, red"]
  tab.press("right")
  expect tab.count(css(".flags")) == 0
  tab.press("ctrl+z")
  expect tab.count(css(".flags")) == 1
  tab.press("delete")
  expect tab.texts(css(".shapes li")) == ["Alone", "Left"]
}

test "keys in a field are the field's" {
  tab = open_with(window())
  tab.click("Window")
  for key in ["left", "delete", "o"] { tab.press_in("Shape's name", key) }
  tab.press_in("Channel 1 width", "up")
  tab.press_in("Mirror", "down")
  expect tab.value("Channel 1 width") == "5.5"
  expect colors_at(tab, [44.3, 44.7, 60.0], 50.2) == [red, yellow, green]
}

test "Escape or Undo in the middle of a drag drops it" {
  tab = open_with(window())
  for key in ["escape", "ctrl+z"] {
    if key == "ctrl+z" { tab.click("Add a channel") }
    hold_through(tab, [(60, 55), (160, 55)])
    tab.press(key)
    tab.pointer_up()
    expect colors_at(tab, [65.0, 165.0], 65) == [green, red] and tab.is_disabled("Undo")
  }
}

test "a line is drawn with the keys' help" {
  tab = open_with(window())
  tab.press("l")
  for place in [(120.0, 30.0), (160.0, 30.0), (160.0, 90.0)] { drag_through(tab, [place]) }
  tab.press("ctrl+z")
  tab.press("enter")
  expect tab.value("Shape's name") == "Line 1" and tab.count(css(".handle")) == 2
}

test "Enter on a button presses it, though there's a shape that could be finished" {
  tab = open_with(window())
  tab.click("Line")
  for place in [(120.0, 30.0), (160.0, 30.0), (160.0, 90.0)] { drag_through(tab, [place]) }
  (button, corners) =
    each(("Take one back", 2), ("Help", 3), ("Save to a file", 3), ("Add a cloth", 3))
  tab.press_in(button, "enter")
  expect tab.count(css(".inspector")) == 0 and tab.count(css(".handle")) == corners
}

test "an arrow takes one step, wherever the focus is" {
  tab = open_steps(window())
  for steps, target in [css(".play"), css(".timeline input"), css(".zoomable-frame")] {
    tab.press_in(target, "right")
    wait(2s)
    expect tab.value("Steps done") == "{steps + 1}"
  }
}

test "the key for printing goes to the guides" {
  tab = open_with(window())
  tab.press("ctrl+p")
  expect tab.count(css(".guide")) == 4
}

test "help opens and closes" {
  tab = open_with(window())
  tab.click("Help")
  expect tab.has_text(role(:dialog), "Draw an outline")
  tab.press("escape")
  expect tab.count(role(:dialog)) == 0
}

test "every screen fits a phone" {
  set_time_limit(120s)
  tab = open_tab("/")
  tab.resize(360, 740)
  for control in ["Adjust Fish", "Step through", "Print guides", "Design", "Done"] {
    tab.click(control)
    expect not tab.overflows_horizontally(css("html"))
  }
}

test "nothing that she does at random breaks the page" {
  set_time_limit(240s)
  open_with(crowded()).run_random_steps(80)
}
