import test_tabs { BrowserTab, css, open_tab, role }
import ../rules/helpers { at, box, design_of, stroke }
import ../rules/shape { Shape }
import ../visitor {
  black, colors_at, crowded, drag_through, green, open_file, open_steps, open_with, red, window,
  yellow,
}

with test_tabs

fn resize(tab: BrowserTab, width: Str, height: Str, is_scaled: Bool = false) {
  if tab.count(role(:dialog)) == 0 { tab.click("Change size") }
  tab.type("Width, mm", width)
  tab.type("Height, mm", height)
  if is_scaled { tab.click("Scale the drawing") }
  tab.click("Set the size")
}

fn size(tab: BrowserTab) -> Text { tab.texts(css(".size"))[0] }

test "the fish goes onto a blouse panel with its one flag, and Undo makes it the sample again" {
  set_time_limit(120s)
  tab = open_tab("/")
  flags = tab.texts(css(".flags li"))
  resize(tab, "400", "330")
  expect size(tab) == "400 × 330 mm" and tab.attribute(css("#face"), "viewBox") == "0 0 40000 33000"
  expect colors_at(tab, [72.0, 152.0, 156.0], 162) == [red, black, yellow]
  expect tab.texts(css(".flags li")) == flags and flags.size == 1
  tab.click("Undo")
  expect size(tab) == "240 × 160 mm" and tab.is_disabled("Undo")

  // Only a sample that's unchanged is replaced with no question.
  tab.click("New")
  tab.click(role(:menuitem, "Blank panel"))
  expect tab.value("Design's title") == "My mola"
}

test "the size is still there after a reload, and in a saved file" {
  tab = open_with(window())
  resize(tab, "400", "330")
  tab.reload()
  expect size(tab) == "400 × 330 mm"
  tab.click("Save to a file")
  other = open_tab("/", browser: "other")
  open_file(other, tab.downloads()[0].body)
  expect size(other) == "400 × 330 mm" and colors_at(other, [65.0, 145.0], 150) == [red, green]
}

test "a side is a whole number of millimetres from 60 to 500" {
  set_time_limit(120s)
  tab = open_with(design_of([]))
  for (width, height) in [("59", "100"), ("100", "501"), ("100.04", "100"), ("100", "")] {
    resize(tab, width, height)
    expect tab.texts(css("dialog .alert"))
      == ["Each side has to be a whole number from 60 mm to 500 mm."]
    expect size(tab) == "240 × 160 mm"
  }

  resize(tab, "60", "500 mm")
  expect size(tab) == "60 × 500 mm" and tab.count(role(:dialog)) == 0
}

test "a shape that's in the way is named, and there's nothing to undo" {
  tab = open_with(design_of([
    box(100, 20, 120, 40, 1),
    Shape { ..box(20, 20, 60, 60, 1), name: "Door" },
  ]))
  resize(tab, "199", "160")
  expect tab.texts(css("dialog .alert"))
    == ["“Door” would have a point off the panel. Move it, or scale the drawing."]
  tab.click("Cancel")
  expect size(tab) == "240 × 160 mm" and tab.is_disabled("Undo")
  resize(tab, "200", "160")
  expect colors_at(tab, [7.9, 8.1, 39.9, 40.1], 40) == [red, yellow, yellow, red]
}

test "scaling can crowd a row, or be refused for its spacing" {
  row = Shape { ..stroke([at(100, 60), at(100, 100)], 3, 1), repeats: 2 }
  tab = open_with(design_of([row]))
  resize(tab, "120", "100", is_scaled: true)
  expect tab.texts(css(".flags strong")) == ["2 mm strip in layer 1, red"]
  tab.close()
  wide = open_with(design_of([Shape { ..row, spacing: 6000 }]))
  resize(wide, "480", "400", is_scaled: true)
  expect wide.has_text(css("dialog .alert"), "The spacing of “Line” would be over 100 mm.")
}

test "the work rewinds, and the section goes back to following it" {
  tab = open_steps(crowded())
  tab.type("Steps done", "9")
  tab.click("Design")
  tab.click("Look at place 1")
  expect tab.is_visible("Follow the work")
  resize(tab, "400", "330")
  expect not tab.is_visible("Follow the work")
  tab.click("Step through")
  expect tab.value("Steps done") == "0"
}

test "a shape in hand moves with the rest, and no key reaches it through the dialog" {
  tab = open_with(design_of([]))
  tab.click("Line")
  for place in [(100.0, 80.0), (140.0, 80.0)] { drag_through(tab, [place]) }
  tab.click("Change size")
  for key in ["delete", "ctrl+z", "d"] { tab.press_in("Cancel", key) }
  tab.type("Width, mm", "100")
  tab.press("enter")
  expect tab.value("Shape's name") == "Line 1" and colors_at(tab, [20.0, 50.0], 80) == [red, green]
}

test "the dialog fits a phone" {
  tab = open_with(window())
  tab.resize(360, 740)
  resize(tab, "60", "60")
  dialog = tab.bounding_box(role(:dialog))
  expect dialog.x >= 0.0 and dialog.x + dialog.width <= 360.0 and dialog.height <= 740.0
  expect not tab.overflows_horizontally(role(:dialog))
}
