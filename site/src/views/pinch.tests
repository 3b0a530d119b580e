// Two fingers only zoom and pan. Places are in millimetres, on the face as it is before any zoom.
import json
import random
import test_tabs { BrowserTab, css, open_blank_tab, wait }
import ../rules/design { Design }
import ../rules/helpers { box, design_of, sized }
import ../rules/samples { Sample }
import ../visitor { colors_at, green, red, window }

with test_tabs

type Place = (F64, F64)

fn open_tablet(design: Design) -> BrowserTab {
  tab = open_blank_tab()
  tab.add_touch_screen()
  tab.store(:local, "design", json.encode(design))
  tab.resize(820, 1100)
  tab.visit("/")
  tab
}

// The same place in the window, which may be off the face.
fn pixels(tab: BrowserTab, place: Place) -> Place {
  frame = tab.bounding_box(css(".zoomable-frame"))
  (frame.x + place.0 * frame.width / 240.0, frame.y + place.1 * frame.height / 160.0)
}

fn put_finger(tab: BrowserTab, finger: Int, place: Place) {
  (x, y) = pixels(tab, place)
  tab.finger_down(css(".app"), x, y, finger: finger)
}

fn move_finger(tab: BrowserTab, finger: Int, place: Place) {
  (x, y) = pixels(tab, place)
  tab.finger_move(css(".app"), x, y, finger: finger)
}

fn scale(tab: BrowserTab) -> F64 {
  wait(1s)
  tab.bounding_box(css("#face")).width / tab.bounding_box(css(".zoomable-frame")).width
}

test "a pinch on the Reef fish zooms in, and leaves its one narrow place" {
  set_time_limit(120s)
  (tool, x, y, drag): (Str, F64, F64, F64) = each(
    ("Select", 100, 62, 0),
    ("Select", 120, 34, 0),
    ("Line", 100, 62, 0),
    ("Outline", 100, 62, 0),
    ("Dot", 100, 62, 0),
    ("Select", 100, 62, 10),
  )

  tab = open_tablet(Sample.fish.design())
  tab.click(tool)
  put_finger(tab, 1, (x, y))
  move_finger(tab, 1, (x - drag, y))
  put_finger(tab, 2, (135, 95))
  move_finger(tab, 1, (x - drag - 15.0, y - 15.0))
  move_finger(tab, 2, (150, 110))
  for finger in 1..=2 { tab.finger_up(finger: finger) }

  (across, down) = (135.0 - x + drag, 95.0 - y)
  expect scale(tab).is_near((across + 30.0).hypot(down + 30.0) / across.hypot(down), 0.02)
  expect tab.texts(css(".verdict")) == ["1 place too narrow to hem"] and tab.is_disabled("Undo")
}

// The design, the corners that she has clicked, what's selected, and whether she has moved the
// section.
fn work(tab: BrowserTab) -> List<Text> {
  tab.texts(css(".advice, .cross-section header")) + [tab.stored(:local, "design") else never]
}

// On the window, its corner, each end of the section, bare ground, and above and below the face.
const landings: List<Place> = [
  (60, 55), (80, 80), (37, 65), (87, 65), (170, 40), (150, -25), (120, 175),
]

test "whatever two or three fingers do, and with any tool, her work stays as it is" {
  set_time_limit(180s)
  control = each("Select", "Window", "Outline", "Line", "Dot", "Step through")
  tab = open_tablet(window())
  tab.click(control)
  if control is "Outline" | "Line" {
    for corner in [(150.0, 100.0), (200.0, 100.0)] {
      put_finger(tab, 1, corner)
      tab.finger_up()
    }

    expect tab.is_visible("2 corners so far")
  }

  as_it_was = work(tab)
  var rng = random.new(control.size)
  for first in landings {
    var places = landings.filter(place => place != first)
    rng.shuffle(edit places)
    var down: List<Int> = [1]
    put_finger(tab, 1, first)
    if first.1 > 0.0 and first.1 < 160.0 and rng.chance(0.6) { move_finger(tab, 1, (110, 120)) }

    // A finger that's left may go on moving, and another may join it.
    for finger in 2..=2 + rng.below(2) {
      put_finger(tab, finger, places[finger])
      down.push(finger)
      rng.shuffle(edit down)
      move_finger(tab, down[0], (240.0 * rng.float(), 160.0 * rng.float()))
      tab.finger_up(finger: down.remove(rng.below(2)))
      move_finger(tab, down[0], (240.0 * rng.float(), 160.0 * rng.float()))
    }

    tab.finger_up(finger: down[0])
    expect work(tab) == as_it_was and tab.count(css(".quick-face")) == 0
    tab.press_in(css(".zoomable-frame"), "0")
    expect scale(tab).is_near(1.0, 0.001)
  }
}

test "what's between the fingers stays there, though one is off the cloth" {
  tab = open_tablet(design_of([box(20, 20, 140, 80, 1)], panel: sized(each(240, 160), 160)))
  (face, start, end) =
    (tab.bounding_box(css("#face")), pixels(tab, (120, 120)), pixels(tab, (130, 100)))
  put_finger(tab, 1, (120, 75))
  put_finger(tab, 2, (120, 165))
  for x in [120.0, 130.0] {
    move_finger(tab, 2, (x, 190))
    move_finger(tab, 1, (x, 10))
  }

  for finger in 1..=2 { tab.finger_up(finger: finger) }
  wait(1s)
  zoomed = tab.bounding_box(css("#face"))
  expect (zoomed.width / face.width).is_near(2.0, 0.02)
  expect (zoomed.x + 2.0 * (start.0 - face.x)).is_near(end.0, 3.0)
  expect (zoomed.y + 2.0 * (start.1 - face.y)).is_near(end.1, 3.0)
}

test "one finger drags a shape again, once a pinch has ended or been interrupted" {
  tab = open_tablet(window())
  put_finger(tab, 1, (60, 55))
  put_finger(tab, 2, (170, 40))
  if each(false, true) {
    tab.cancel_touch()
  } else {
    for finger in 1..=2 { tab.finger_up(finger: finger) }
  }

  put_finger(tab, 1, (60, 55))
  move_finger(tab, 1, (160, 55))
  tab.finger_up()
  expect colors_at(tab, [65.0, 165.0], 65) == [red, green] and scale(tab).is_near(1.0, 0.001)
}

test "a second finger drops a cloth that the first is dragging up the stack" {
  tab = open_tablet(window())
  tab.resize(1100, 820)
  (handle, has_second) = (css(`[aria-label="Move green cloth"]`), each(false, true))
  tab.finger_down(handle, 10, 10)
  wait(1s)
  tab.finger_move(handle, 10, -80)
  if has_second {
    put_finger(tab, 2, (170, 40))
    tab.finger_up(finger: 2)
  }

  tab.finger_up()
  expect tab.is_disabled("Undo") == has_second
}

test "the face keeps up with the fingers, and two quick pinches aren't a double tap" {
  tab = open_tablet(window())
  frame = tab.bounding_box(css(".zoomable-frame"))
  for times in [2.0, 4.0] {
    tab.finger_down(css(".zoomable-frame"), 600, 400)
    tab.finger_down(css(".zoomable-frame"), 600, 300, finger: 2)
    tab.finger_move(css(".zoomable-frame"), 600, 200, finger: 2)
    expect (tab.bounding_box(css("#face")).width / frame.width).is_near(times, 0.02)
    for finger in 1..=2 { tab.finger_up(finger: finger) }
  }

  expect scale(tab).is_near(4.0, 0.02)

  // One finger on bare ground still pans.
  left = tab.bounding_box(css("#face")).x
  tab.finger_down(css(".zoomable-frame"), 600, 400)
  tab.finger_move(css(".zoomable-frame"), 700, 400)
  expect tab.bounding_box(css("#face")).x.is_near(left + 100.0, 1.0)
}
