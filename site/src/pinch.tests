// Two fingers only zoom and pan. Places are in millimetres, on the face as it is before any zoom.
import json
import test_tabs { BrowserTab, css, open_blank_tab, wait }
import ./rules/design { Design }
import ./rules/samples { Sample }

with test_tabs

type Place = (F64, F64)

fn open_tablet(design: Design) -> BrowserTab {
  tab = open_blank_tab()
  tab.add_touch_screen()
  tab.store(:local, "design", json.encode(design))
  tab.resize(820, 1100)
  tab.visit("/")
  tab
}

// The same place in the window, which may be off the face.
fn pixels(tab: BrowserTab, place: Place) -> Place {
  frame = tab.bounding_box(css(".zoomable-frame"))
  (frame.x + place.0 * frame.width / 240.0, frame.y + place.1 * frame.height / 160.0)
}

fn land(tab: BrowserTab, finger: Int, place: Place) {
  (x, y) = pixels(tab, place)
  tab.finger_down(css(".app"), x, y, finger: finger)
}

fn slide(tab: BrowserTab, finger: Int, place: Place) {
  (x, y) = pixels(tab, place)
  tab.finger_move(css(".app"), x, y, finger: finger)
}

fn scale(tab: BrowserTab) -> F64 {
  wait(1s)
  tab.bounding_box(css("#face")).width / tab.bounding_box(css(".zoomable-frame")).width
}

test "a pinch on the Reef fish zooms in, and leaves its one narrow place" {
  set_time_limit(120s)
  (tool, x, y, drag): (Str, F64, F64, F64) = each(
    ("Select", 100, 62, 0),
    ("Select", 120, 34, 0),
    ("Line", 100, 62, 0),
    ("Outline", 100, 62, 0),
    ("Dot", 100, 62, 0),
    ("Select", 100, 62, 10),
  )

  tab = open_tablet(Sample.fish.design())
  tab.click(tool)
  land(tab, 1, (x, y))
  slide(tab, 1, (x - drag, y))
  land(tab, 2, (135, 95))
  slide(tab, 1, (x - drag - 15.0, y - 15.0))
  slide(tab, 2, (150, 110))
  for finger in 1..=2 { tab.finger_up(finger: finger) }

  (across, down) = (135.0 - x + drag, 95.0 - y)
  expect scale(tab).is_near((across + 30.0).hypot(down + 30.0) / across.hypot(down), 0.02)
  expect tab.texts(css(".verdict")) == ["1 place too narrow to hem"] and tab.is_disabled("Undo")
}
