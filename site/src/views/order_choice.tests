// The choice of order, as she meets it on the page.
import test_tabs { BrowserTab, css, open_blank_tab, open_tab, role, wait }
import ../rules/geometry { Point }
import ../rules/helpers {
  at, box, by_shape, channel, design_of, named, run_together, stroke, two_windows,
}
import ../visitor {
  black, colors_at, drag_through, green, open_file, open_steps, red, rgb, steps_done, yellow,
}

with test_tabs

fn chosen(tab: BrowserTab) -> List<Text> { tab.texts(css(`.orders [aria-pressed="true"]`)) }
fn listed(tab: BrowserTab) -> List<Text> { tab.texts(css(".cut-steps :is(h3, .name)")) }

test "the list, the timeline and the keys follow the order that she chooses" {
  tab = open_steps(two_windows())
  expect chosen(tab) == ["Layer by layer"] and tab.is_visible("Next: step 1 of 15")
  expect listed(tab) == [
    "Layer 1, red", "Left", "Right", "Layer 2, yellow", "Left", "Right", "Layer 3, green", "Right",
  ]

  tab.click("Shape by shape")
  expect chosen(tab) == ["Shape by shape"] and tab.is_visible("Next: step 1 of 15")
  expect listed(tab) == [
    "Left", "Layer 1, red", "Layer 2, yellow", "Right", "Layer 1, red", "Layer 2, yellow",
    "Layer 3, green",
  ]

  expect tab.count(css(".panel .hint")) == 0
  for i, color in [red, yellow, red, yellow, green] {
    expect tab.count(css(".track span:nth-child({i + 1})[style*=\"{rgb(color)}\"]")) == 1
  }

  tab.click("Cut Right in layer 1")
  expect steps_done(tab) == 6
  tab.press("left")
  expect tab.texts(css(".step h2")) == ["Sew “Left” in layer 2"]
}

test "a shape that she brings forward is worked last" {
  tab = open_steps(by_shape(two_windows()))
  for control in ["Design", "Left", "Forward", "Step through"] { tab.click(control) }
  expect tab.texts(css(".cut-steps h3")) == ["Right", "Left"]
}

test "the list says why a later shape's cut comes early" {
  tab = open_steps(by_shape(run_together()))
  expect listed(tab)
    == ["Bar", "Layer 1, red narrow", "Deep", "Layer 2, yellow", "Near", "Layer 1, red narrow"]
  expect tab.has_text(css(".panel .hint"), "a later one's cut comes early")
}

test "a fish is green before the next shape is begun, though a rim covers the edge of its fill" {
  edge: List<Point> = [at(40, 40), at(120, 40), at(120, 80), at(40, 80), at(40, 40)]
  tab = open_steps(by_shape(design_of([
    named("Fish", box(40, 40, 120, 80, 2, channels: [channel(8, 1)])),
    named("Bar", box(20, 120, 60, 130, 1)),
    named("Rim", stroke(edge, 4, 3)),
  ])))

  tab.type("Steps done", "6")
  expect tab.texts(css(".cut-steps h3")) == ["Fish", "Rim", "Bar", "Rim"]
  expect colors_at(tab, [80.0], 60) == [green]
}

// The colors in the section's top row, from A to B.
fn seen_from_above(tab: BrowserTab) -> List<Text> {
  List.filled_by(tab.count(css(".above .band")), i => {
    style = tab.attribute(css(".above .band:nth-child({i + 1})"), "style") else ""
    Text([red, yellow, green, black].first_where(color => style.contains(rgb(color))) else "")
  })
}

test "the face and the section show the work so far, and both orders end alike" {
  set_time_limit(120s)
  (order, face, section): (Str, List<Text>, List<Text>) = each(
    ("Shape by shape", [yellow, green, red], [red, yellow, green, yellow, red]),
    ("Layer by layer", [yellow, yellow, yellow], [red, yellow, red, yellow]),
  )

  // The section starts from 8 to 58 mm along y = 40.
  tab = open_steps(two_windows())
  tab.click(order)
  drag_through(tab, [(58, 40), (90, 40), (125, 40)])
  tab.type("Steps done", "6")
  expect colors_at(tab, [18.0, 40.0, 120.0], 40) == face and seen_from_above(tab) == section
  tab.type("Steps done", "15")
  expect colors_at(tab, [18.0, 40.0, 120.0], 40) == [yellow, green, black]
  expect seen_from_above(tab) == [red, yellow, green, yellow, red, yellow, black]
}

test "a change of order rewinds to where the two differ, and is one step for Undo" {
  (before, after) = each((9, 3), (2, 2))
  tab = open_steps(two_windows())
  tab.type("Steps done", "{before}")
  tab.click("Layer by layer")
  expect steps_done(tab) == before and tab.is_disabled("Undo")
  tab.click("Shape by shape")
  expect steps_done(tab) == after
  tab.click("Undo")
  expect chosen(tab) == ["Layer by layer"] and steps_done(tab) == after and tab.is_disabled("Undo")
}

test "in either order, Play stops before both cuts of a narrow strip" {
  (order, stops) = each(("Shape by shape", [6, 9]), ("Layer by layer", [3, 6]))
  tab = open_steps(design_of([
    named("Left", box(20, 20, 60, 60, 2, channels: [channel(4, 1)])),
    box(100, 20, 140, 40, 1),
    box(100, 42, 140, 60, 1),
  ]))
  tab.click(order)
  for stop in stops {
    tab.click("Play")
    wait(20s)
    expect steps_done(tab) == stop and tab.count(css(".flag-mark")) == 1
    expect tab.texts(css(".flags strong")) == ["2 mm strip in layer 1, red"]
  }
}

test "Adjust rewinds to the first of a flag's cuts, though that's the later shape's" {
  tab = open_steps(by_shape(run_together()))
  tab.type("Steps done", "6")
  tab.click("Adjust Near")
  tab.click("Step through")
  expect steps_done(tab) == 0 and tab.is_visible("Cut anyway")
}

test "the order is still there after a reload, a change of size, and in a saved file" {
  set_time_limit(120s)
  tab = open_steps(two_windows())
  tab.click("Shape by shape")
  tab.reload()
  tab.click("Change size")
  tab.type("Width, mm", "300")
  tab.click("Set the size")
  tab.click("Step through")
  expect chosen(tab) == ["Shape by shape"]
  expect tab.attribute(css("#face"), "viewBox") == "0 0 30000 16000"
  tab.click("Save to a file")
  other = open_tab("/", browser: "other")
  open_file(other, tab.downloads()[0].body)
  other.click("Step through")
  expect chosen(other) == ["Shape by shape"] and listed(other) == listed(tab)
}

// The page wrote this before a design had an order.
const unordered = `{"title":"Old","allowance":150,"panel":{"width":24000,"height":16000},`
  + `"layers":[{"id":0,"dye":"red"},{"id":1,"dye":"yellow"}],"shapes":[{"id":1,"name":"Dot",`
  + `"form":{"stroke":1000},"points":[{"x":4000,"y":4000}],"fill":1,"channels":[],`
  + `"is_smooth":false,"mirror":"off","repeats":1,"spacing":1000}]}`

test "a design that was kept with no order opens layer by layer" {
  tab = open_blank_tab()
  tab.store(:local, "design", unordered)
  tab.visit("/")
  tab.click("Step through")
  expect chosen(tab) == ["Layer by layer"] and listed(tab) == ["Layer 1, red", "Dot"]
}

test "an older file or a sample opens layer by layer, whatever the order was before" {
  tab = open_steps(by_shape(two_windows()))
  if each(false, true) {
    open_file(tab, unordered)
  } else {
    tab.click("New")
    tab.click(role(:menuitem, "First lesson"))
  }

  tab.click("Replace it")
  expect chosen(tab) == ["Layer by layer"]
}
