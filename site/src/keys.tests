// All that the pointer does on the face can be done with the keys. Each test begins with the
// crosshair in the middle of the panel, at 120 and 80 mm.
import random
import test_tabs { BrowserTab, css, wait }
import ./rules/design { Design }
import ./rules/geometry { Point }
import ./rules/helpers { at, box, design_of, sized }
import ./visitor { drag_through, open_steps, open_with, saved_design }

with test_tabs

fn play(tab: BrowserTab, keys: Str) {
  for key in keys.words() { tab.press(key) }
}

fn square() -> Design { design_of([box(115, 75, 130, 85, 1)]) }

fn saved_points(tab: BrowserTab) -> List<List<Point>> {
  saved_design(tab).shapes.map(shape => shape.points)
}

test "each kind of shape can be drawn with the keys" {
  tab = open_with(design_of([]))
  play(tab, "k d space")
  play(tab, "l left space shift+up space enter")
  play(tab, "o space shift+right space shift+down down space enter")
  expect saved_points(tab) == [
    [at(120, 80)],
    [at(119.5, 80), at(119.5, 75)],
    [at(119.5, 75), at(124.5, 75), at(124.5, 80.5)],
  ]
}

test "a shape can be picked and moved, and a point moved, added and removed" {
  tab = open_with(square())
  play(tab, "k space shift+right space")
  expect saved_points(tab) == [[at(120, 75), at(135, 75), at(135, 85), at(120, 85)]]
  play(tab, "shift+up a space up space")
  expect saved_points(tab)[0][..3] == [at(120, 75), at(125, 74.5), at(135, 75)]
  play(tab, "shift+left a")
  expect saved_points(tab) == [[at(125, 74.5), at(135, 75), at(135, 85), at(120, 85)]]
}

test "Escape or Tab puts back what the keys are holding" {
  tab = open_with(square())
  play(tab, "k space shift+right")
  expect tab.count(css(".quick-face")) == 1
  tab.press(each("escape", "tab"))
  expect tab.count(css(".quick-face")) == 0 and tab.is_disabled("Undo")
}

test "the keys move the section and name the cloth, and take no step meanwhile" {
  tab = open_steps(square())
  tab.type("Steps done", "2")
  tab.press("k")
  expect tab.texts(css(".probe")) == ["Layer 2, yellow"]

  // The section starts 8 mm before the square.
  play(tab, "shift+left shift+left shift+left right right right right")
  expect tab.texts(css(".probe")) == ["Layer 1, red"]
  play(tab, "space shift+left space")
  expect tab.has_text(css(".cross-section header"), "55 mm from A to B.")
  expect tab.value("Steps done") == "2"
}

test "the crosshair stays in sight at any zoom, and the face still fills its frame" {
  tab = open_with(square())
  for _ in 0..each(0, 3) { tab.click("Zoom in") }
  play(tab, "k shift+left shift+left shift+left shift+left shift+up shift+up shift+up")
  wait(1s)
  (face, frame) = (tab.bounding_box(css("#face")), tab.bounding_box(css(".zoomable-frame")))
  expect tab.bounding_box(css(".crosshair")).overlaps(frame)
  expect face.x <= frame.x + 1.0 and face.y <= frame.y + 1.0
}

test "the mouse can take over from the keys, and the keys from the mouse" {
  tab = open_with(square())
  tab.set_reduced_motion(true)
  tab.press("k")
  drag_through(tab, [(122, 77), (122, 120)])
  expect saved_points(tab)[0][0].distance(at(115, 118)) < 50.0
  tab.click("Line")
  for place in [(20.0, 30.0), (60.0, 30.0)] { drag_through(tab, [place]) }
  tab.press("enter")
  expect saved_points(tab).size == 2
}

test "the crosshair starts in the middle of any panel, and is followed to its far corner" {
  set_time_limit(120s)
  tab = open_with(design_of([], panel: sized(60, 301)))
  for _ in 0..3 { tab.click("Zoom in") }
  play(tab, "k d space")
  play(tab, "shift+right ".repeat(7) + "shift+down ".repeat(31) + "d space")
  expect saved_points(tab) == [[at(30, 150.5)], [at(60, 301)]]
  wait(1s)
  expect tab.bounding_box(css(".crosshair")).overlaps(tab.bounding_box(css(".zoomable-frame")))
}

test "Undo goes back 200 steps, and each press of an arrow is one" {
  set_time_limit(180s)
  tab = open_with(design_of([box(20, 20, 40, 40, 1)]))
  drag_through(tab, [(30, 24)])
  play(tab, "right ".repeat(201))
  for _ in 0..200 {
    expect tab.is_enabled("Undo")
    tab.click("Undo")
  }

  expect tab.is_disabled("Undo") and saved_points(tab) == [box(20.5, 20, 40.5, 40, 1).points]
}

// What's left to take back: her corners, and her raisings of the allowance.
fn undoable(tab: BrowserTab) -> (Int, Int) {
  allowance = saved_design(tab).allowance
  (tab.count(css(".handle")), (allowance - 150) / 50)
}

test "the Undo button and its key take back corners and then edits, however she mixed them" {
  set_time_limit(180s)
  (tool, uses_button) = (each("Line", "Outline"), each(false, true))
  tab = open_with(design_of([]))
  tab.click(tool)
  var corners = 0, edits = 0
  var rng = random.new(tool.size)
  for _ in 0..30 {
    match rng.below(4) {
      0 => {
        play(tab, "k shift+right space")
        corners += 1
      }
      1 if edits < 5 => {
        tab.click("Increase Folding allowance")
        edits += 1
      }
      else => if corners + edits > 0 {
        if uses_button { tab.click("Undo") } else { tab.press("ctrl+z") }
        if corners > 0 { corners -= 1 } else { edits -= 1 }
      }
    }

    expect undoable(tab) == (corners, edits) and tab.is_enabled("Undo") == (corners + edits > 0)
  }
}
