import test_tabs { BoundingBox, css, wait }
import ../rules/cloth { topmost }
import ../rules/helpers { at, box, design_of, sized }
import ../rules/pattern { Pattern }
import ../rules/samples { Sample }
import ../rules/shape { Shape }
import ../visitor {
  colors_at, crowded, drag_through, green, hold_through, loops_in, open_steps, open_with, point_to,
  red, window, yellow,
}

with test_tabs

test "the path that the browser finds on top is the topmost cloth, at each stage" {
  set_time_limit(180s)
  design = Sample.turtle.design()
  (tab, pattern) = (open_steps(design), Pattern(design))
  tab.set_reduced_motion(true)
  for steps in [1, 14, 35, pattern.step_count()] {
    tab.type("Steps done", "{steps}")
    stack = pattern.stack(steps * 100)
    for (x, y) in [
      (120.0, 88.0), (131.7, 90.0), (142.0, 92.0), (152.0, 80.0), (176.0, 44.0), (214.0, 134.0),
      (204.0, 90.0), (194.0, 57.0),
    ] {
      point_to(tab, x, y)
      layer = topmost(stack, at(x, y)) else never
      expect tab.attribute(css(".cloth:hover"), "fill") == design.dyes()[layer].color
    }
  }
}

test "dragging a shape clear of its neighbor clears the flag, as one change" {
  tab = open_with(crowded())
  drag_through(tab, [(50, 25), (53, 25), (56, 25)])
  expect colors_at(tab, [47.0, 49.0, 65.0], 30) == [red, yellow, yellow]
  expect tab.count(css(".flags")) == 0 and tab.value("Shape's name") == "Right"
  tab.click("Undo")
  expect tab.count(css(".flags")) == 1 and tab.is_disabled("Undo")
}

test "a click selects a shape without moving it, and one on bare cloth lets it go" {
  tab = open_with(window())
  drag_through(tab, [(60, 55), (60.5, 55)])
  expect tab.count(css(".handle")) == 4 and tab.is_disabled("Undo")
  drag_through(tab, [(150, 30)])
  expect tab.count(css(".handle")) == 0
}

test "a mirror image follows the pointer" {
  tab = open_with(window())
  tab.click("Window")
  tab.type("Mirror", "Four ways")
  drag_through(tab, [(175, 100), (195, 120)])
  expect colors_at(tab, [195.0, 45.0, 170.0], 120) == [green, green, red]
}

test "a point can be dragged, added and removed, but an outline keeps three" {
  tab = open_with(window())
  tab.click("Window")
  drag_through(tab, [(80, 50), (120, 50)])
  expect colors_at(tab, [105.0], 55) == [green]
  for (x, y, count) in [(65.0, 80.0, 5), (65.0, 80.0, 4), (50.0, 80.0, 3), (50.0, 50.0, 3)] {
    point_to(tab, x, y)
    tab.double_click(css("#face"))
    expect tab.count(css(".handle")) == count
  }
}

test "a drag that is interrupted changes nothing, and nor does one that a second finger joins" {
  tab = open_with(window())
  tab.finger_down(css("#face"), 6000, 5600)
  tab.finger_move(css("#face"), 12_000, 5600)
  expect tab.count(css(".quick-face")) == 1
  tab.cancel_touch()
  expect tab.count(css(".quick-face")) == 0 and tab.is_disabled("Undo")
  tab.finger_down(css("#face"), 6500, 5800)
  tab.finger_down(css("#face"), 20_000, 12_000, finger: 2)
  tab.finger_move(css("#face"), 16_500, 5800)
  tab.finger_move(css("#face"), 20_000, 3000, finger: 2)
  tab.finger_up(finger: 2)
  tab.finger_up()
  expect colors_at(tab, [65.0, 165.0], 65) == [green, red] and tab.is_disabled("Undo")
}

test "the section's ends can be dragged, but not together, and shapes stay put while stepping" {
  tab = open_steps(window())
  drag_through(tab, [(87, 65), (67, 65), (38, 65)])
  length = (tab.texts(css(".cross-section header p"))[0].cut(' ').0).to_float() else never
  expect length.is_near(30.0, 0.6)
  drag_through(tab, [(60, 55), (100, 55)])
  expect tab.is_disabled("Undo")
}

test "a shape follows the pointer when the face is zoomed" {
  tab = open_with(window())
  tab.click("Zoom in")
  wait(1s)
  drag_through(tab, [(75, 55), (105, 55)])
  expect colors_at(tab, [74.0, 76.0, 81.0, 109.0, 111.0], 65) == [red, yellow, green, green, yellow]
}

test "a shape is painted where it's held, and the design waits until it's let go" {
  tab = open_with(window())
  hold_through(tab, [(60, 55), (160, 55)])
  for (part, color, width) in [(1, yellow, "1000"), (2, green, "0")] {
    path = ".quick-face path:nth-of-type({part})"
    expect tab.attribute(css(path), "fill") == color
      and tab.attribute(css(path), "stroke-width") == width
    expect loops_in(tab, path)[0][0].distance(at(150, 50)) < 40.0
  }

  expect tab.is_disabled("Undo")
}

test "the cloth under the pointer is named, as it is at this step" {
  tab = open_steps(window())
  for (steps, name) in [(0, "Layer 1, red"), (1, "Layer 2, yellow"), (4, "Layer 3, green")] {
    tab.type("Steps done", "{steps}")
    point_to(tab, 60.0 + F64(steps), 58)
    expect tab.texts(css(".probe")) == [name]
  }

  tab.hover("Play")
  expect tab.count(css(".probe")) == 0
}

// The frame, the face, a handle, an end of the section and a flag's number, as the screen has them.
fn boxes_at(panel: (Int, Int), window_size: (Int, Int)) -> List<BoundingBox> {
  shapes = [box(10, 10, 28, 30, 1), Shape { ..box(30, 10, 50, 30, 1), name: "Right" }]
  tab = open_with(design_of(shapes, panel: sized(panel.0, panel.1)))
  tab.resize(window_size.0, window_size.1)
  tab.click("Right")
  parts = [".zoomable-frame", "#face", ".handle", ".section-end circle", ".pin circle"].list()
  boxes = parts.map(part => tab.bounding_boxes(css(part))[0])
  tab.close()
  boxes
}

test "any panel is shown whole and in proportion, with handles and numbers of the same size" {
  set_time_limit(180s)
  window_size = each((1400, 900), (360, 740))
  usual = boxes_at((240, 160), window_size)
  for (width, height) in [(60, 60), (400, 330), (60, 500), (500, 60)] {
    boxes = boxes_at((width, height), window_size)
    (frame, face) = (boxes[0], boxes[1])
    expect (face.width / face.height * F64(height) / F64(width)).is_near(1.0, 0.005)
    expect max(face.width / frame.width, face.height / frame.height).is_near(1.0, 0.005)
    for part in 2..5 { expect boxes[part].width.is_near(usual[part].width, 0.2) }
  }
}

test "on a tall panel, a shape follows the pointer and stops at that panel's edge" {
  tab = open_with(design_of([box(20, 300, 60, 340, 1)], panel: sized(100, 450)))
  drag_through(tab, [(25, 305), (95, 385)])
  expect colors_at(tab, [59.0, 61.0, 91.0, 93.0], 400) == [red, yellow, yellow, red]
  expect colors_at(tab, [70.0], 378) == [red] and colors_at(tab, [70.0], 382) == [yellow]
}
