import test_tabs { BrowserTab, css, role }
import ../rules/helpers { box, channel, design_of }
import ../rules/shape { Shape }
import ../visitor { black, colors_at, drag_through, green, open_with, red, window, yellow }

with test_tabs

fn open_window() -> BrowserTab {
  tab = open_with(window())
  tab.click("Window")
  tab
}

test "a wider channel moves the outer edge, and leaves the middle" {
  tab = open_window()
  tab.type("Channel 1 width", "8")
  tab.press("enter")
  tab.click("Increase Channel 1 width")
  expect colors_at(tab, [41.3, 41.7, 49.8, 50.2], 65) == [red, yellow, yellow, green]
  expect tab.texts(css(".above .band span")).has("8.5")
}

test "channels are added outside, given a cloth and removed" {
  tab = open_window()
  places = [38.0, 43.0, 47.0, 60.0]
  tab.click("Add a channel")
  tab.click("Add a channel")
  expect colors_at(tab, places, 65) == [yellow, red, yellow, green]
  tab.click("Channel 2 shows Base, black")
  tab.click("Middle shows Layer 1, red")
  expect colors_at(tab, places, 65) == [yellow, black, yellow, red]
  tab.click("Remove Channel 1")
  expect colors_at(tab, places, 65) == [red, yellow, black, red]
}

test "a shape can be mirrored and repeated" {
  tab = open_window()
  tab.type("Mirror", "Left and right")
  expect colors_at(tab, [159.0, 175.0, 191.0], 65) == [yellow, green, yellow]
  tab.type("In a row of", "2")
  expect colors_at(tab, [89.0, 91.0, 151.0], 65) == [green, yellow, green]
}

test "a copy lies in front until it's sent back, and a deleted shape comes back with Undo" {
  tab = open_window()
  tab.click("Duplicate")
  expect tab.value("Shape's name") == "Window copy" and colors_at(tab, [55.0], 70) == [yellow]
  tab.click("Send back")
  expect colors_at(tab, [55.0, 83.0], 70) == [green, yellow]
  tab.click("Delete")
  expect tab.texts(css(".shapes li")) == ["Window"]
  tab.click("Undo")
  expect tab.texts(css(".shapes li")) == ["Window copy", "Window"]
}

test "a blank name is refused" {
  tab = open_window()
  tab.type("Shape's name", "  ")
  tab.press("enter")
  expect tab.value("Shape's name") == "Window"
  tab.type("Shape's name", "Door")
  tab.click("Done")
  expect tab.is_visible(role(:button, "Door"))
}

test "a half-typed width or name never lands on the next shape that she clicks" {
  tab = open_with(design_of([
    box(20, 20, 40, 40, 2, channels: [channel(5, 1)]),
    Shape { ..box(100, 20, 140, 40, 2, channels: [channel(4, 1)]), name: "Other" },
  ]))

  // A setting that needs Chromium takes the test there, where events come in their real order.
  tab.set_reduced_motion(true)
  for (field, typed, kept) in [("Channel 1 width", "9", "4"), ("Shape's name", "First", "Other")] {
    drag_through(tab, [(30, 24)])
    tab.type(field, typed)
    drag_through(tab, [(120, 24)])
    expect tab.value(field) == kept
  }
}

test "a row can have 50 copies, and be spaced up to 100 mm" {
  tab = open_with(window())
  tab.click("Window")
  expect tab.texts(css("option")).last() == "50"
  tab.type("In a row of", "50")
  for typed in ["100", "100.1"] {
    tab.type("Spacing", typed)
    tab.press("enter")
  }

  expect tab.has_text(css(".toasts"), "Spacing has to be from 1 mm to 100 mm.")
  expect colors_at(tab, [65.0, 115.0, 165.0], 65) == [green, red, green]
}
