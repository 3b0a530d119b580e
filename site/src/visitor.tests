// Helpers for the page's tests. Their lengths are in millimetres.
import codec
import json
import test_tabs { BrowserTab, css, open_blank_tab }
import ./rules/design { Design }
import ./rules/geometry { Loop, Point, surrounds }
import ./rules/helpers { at, box, channel, design_of }
import ./rules/shape { Shape }

pub const red = "#c4182c"
pub const yellow = "#fcd01f"
pub const green = "#0e8a4c"
pub const black = "#1a171c"

// One of those colors as the browser writes it in a style, such as "196, 24, 44".
pub fn rgb(color: Str) -> Text {
  bytes = codec.from_hex(color.replace("#", "")) else never
  bytes.map(byte => "{byte}").join(", ")
}

pub fn open_with(design: Design) -> BrowserTab {
  tab = open_blank_tab()
  tab.store(:local, "design", json.encode(design))
  tab.visit("/")
  tab.set_frame_rate(10)
  tab
}

pub fn open_steps(design: Design) -> BrowserTab {
  tab = open_with(design)
  tab.click("Step through")
  tab
}

// She picks a file that has these contents.
pub fn open_file(tab: BrowserTab, contents: [u8]) {
  tab.add_file("hers.json", "application/json", contents)
  tab.type(css("input[type=file]"), "hers.json")
}

pub fn saved_design(tab: BrowserTab) -> Design {
  json.decode<Design>(tab.stored(:local, "design") else never)
}

pub fn steps_done(tab: BrowserTab) -> Int { tab.value("Steps done").to_int() else never }

// A green window in a yellow channel 5 mm wide, with an allowance of 2 mm.
pub fn window() -> Design {
  design_of(
    [Shape { ..box(50, 50, 80, 80, 2, channels: [channel(5, 1)]), name: "Window" }],
    allowance: 200,
  )
}

// Three yellow boxes. The last two are 2 mm apart, where the allowance of 1.5 mm needs 3.
pub fn crowded() -> Design {
  design_of([
    Shape { ..box(100, 20, 120, 40, 1), name: "Alone" },
    Shape { ..box(20, 20, 40, 40, 1), name: "Left" },
    Shape { ..box(42, 20, 60, 40, 1), name: "Right" },
  ])
}

// Reads the loops back from a path's `d`.
pub fn loops_in(tab: BrowserTab, selector: Str) -> List<Loop> {
  path = tab.attribute(css(selector), "d") else ""
  path.replace("Z", "").split('M').list().filter(part => not part.is_empty()).map(part => {
    numbers = part.words().list().map(word => word.to_int() else never)
    List.filled_by(numbers.size / 2, i => Point { x: numbers[2 * i], y: numbers[2 * i + 1] })
  })
}

// The colors at some points of a level line, found by painting the face's paths in their order.
pub fn colors_at(tab: BrowserTab, xs: [F64], y: F64) -> List<Text> {
  var colors = List.filled(xs.size, Text())
  for i in 0..tab.count(css("#face .cloth")) {
    selector = "#face .cloth:nth-of-type({2 * i + 1})"
    loops = loops_in(tab, selector)
    for n, x in xs {
      if loops.count(each => surrounds(each, at(x, y))) % 2 == 1 {
        colors[n] = tab.attribute(css(selector), "fill") else ""
      }
    }
  }

  colors
}

pub fn point_to(tab: BrowserTab, x: F64, y: F64) {
  tab.point_at(css("#face"), x * 100.0, y * 100.0)
}

// Presses at the first place and moves through the others, without letting go.
pub fn hold_through(tab: BrowserTab, places: [(F64, F64)]) {
  for i, (x, y) in places {
    point_to(tab, x, y)
    if i == 0 { tab.pointer_down() }
  }
}

pub fn drag_through(tab: BrowserTab, places: [(F64, F64)]) {
  hold_through(tab, places)
  tab.pointer_up()
}

pub fn click_each(tab: BrowserTab, places: [(F64, F64)]) {
  for place in places { drag_through(tab, [place]) }
}

// The keys are separated by spaces.
pub fn press_each(tab: BrowserTab, keys: Str) {
  for key in keys.words() { tab.press(key) }
}
