// All that the pointer does on the face can be done with the keys. Each test begins with the
// crosshair in the middle of the panel, at 120 and 80 mm.
import test_tabs { BrowserTab, css, wait }
import ../rules/design { Design }
import ../rules/geometry { Point }
import ../rules/helpers { at, box, design_of, sized }
import ../visitor { drag_through, open_steps, open_with, press_each, saved_design }

with test_tabs

fn square() -> Design { design_of([box(115, 75, 130, 85, 1)]) }

fn saved_points(tab: BrowserTab) -> List<List<Point>> {
  saved_design(tab).shapes.map(shape => shape.points)
}

test "each kind of shape can be drawn with the keys" {
  tab = open_with(design_of([]))
  press_each(tab, "k d space")
  press_each(tab, "l left space shift+up space enter")
  press_each(tab, "o space shift+right space shift+down down space enter")
  expect saved_points(tab) == [
    [at(120, 80)],
    [at(119.5, 80), at(119.5, 75)],
    [at(119.5, 75), at(124.5, 75), at(124.5, 80.5)],
  ]
}

test "a shape can be picked and moved, and a point moved, added and removed" {
  tab = open_with(square())
  press_each(tab, "k space shift+right space")
  expect saved_points(tab) == [[at(120, 75), at(135, 75), at(135, 85), at(120, 85)]]
  press_each(tab, "shift+up a space up space")
  expect saved_points(tab)[0][..3] == [at(120, 75), at(125, 74.5), at(135, 75)]
  press_each(tab, "shift+left a")
  expect saved_points(tab) == [[at(125, 74.5), at(135, 75), at(135, 85), at(120, 85)]]
}

test "Escape or Tab puts back what the keys are holding" {
  tab = open_with(square())
  press_each(tab, "k space shift+right")
  expect tab.count(css(".quick-face")) == 1
  tab.press(each("escape", "tab"))
  expect tab.count(css(".quick-face")) == 0 and tab.is_disabled("Undo")
}

test "the keys move the section and name the cloth, and take no step meanwhile" {
  tab = open_steps(square())
  tab.type("Steps done", "2")
  tab.press("k")
  expect tab.texts(css(".probe")) == ["Layer 2, yellow"]

  // The section starts 8 mm before the square.
  press_each(tab, "shift+left shift+left shift+left right right right right")
  expect tab.texts(css(".probe")) == ["Layer 1, red"]
  press_each(tab, "space shift+left space")
  expect tab.has_text(css(".cross-section header"), "55 mm from A to B.")
  expect tab.value("Steps done") == "2"
}

test "the crosshair stays in sight at any zoom, and the face still fills its frame" {
  tab = open_with(square())
  for _ in 0..each(0, 3) { tab.click("Zoom in") }
  press_each(tab, "k shift+left shift+left shift+left shift+left shift+up shift+up shift+up")
  wait(1s)
  (face, frame) = (tab.bounding_box(css("#face")), tab.bounding_box(css(".zoomable-frame")))
  expect tab.bounding_box(css(".crosshair")).overlaps(frame)
  expect face.x <= frame.x + 1.0 and face.y <= frame.y + 1.0
}

test "the mouse can take over from the keys, and the keys from the mouse" {
  tab = open_with(square())
  tab.set_reduced_motion(true)
  tab.press("k")
  drag_through(tab, [(122, 77), (122, 120)])
  expect saved_points(tab)[0][0].distance(at(115, 118)) < 50.0
  tab.click("Line")
  for place in [(20.0, 30.0), (60.0, 30.0)] { drag_through(tab, [place]) }
  tab.press("enter")
  expect saved_points(tab).size == 2
}

test "the crosshair starts in the middle of any panel, and is followed to its far corner" {
  set_time_limit(120s)
  tab = open_with(design_of([], panel: sized(60, 301)))
  for _ in 0..3 { tab.click("Zoom in") }
  press_each(tab, "k d space")
  press_each(tab, "shift+right ".repeat(7) + "shift+down ".repeat(31) + "d space")
  expect saved_points(tab) == [[at(30, 150.5)], [at(60, 301)]]
  wait(1s)
  expect tab.bounding_box(css(".crosshair")).overlaps(tab.bounding_box(css(".zoomable-frame")))
}
