import test_tabs { BrowserTab, css, role }
import ../rules/helpers { box, design_of }
import ../visitor { click_each, colors_at, drag_through, green, open_with, point_to, red, yellow }

with test_tabs

fn open_blank(tool: Str) -> BrowserTab {
  tab = open_with(design_of([]))
  tab.click(tool)
  tab
}

test "an outline is clicked out corner by corner, and closed at its first" {
  tab = open_blank("Outline")
  click_each(tab, [(50, 50), (100, 50), (50, 50)])
  expect tab.is_visible("2 corners so far") and tab.is_disabled("Finish")
  click_each(tab, [(150, 120)])
  tab.click("Take one back")
  click_each(tab, [(100, 100), (50, 100), (50, 50)])
  expect tab.value("Shape's name") == "Outline 1"
  expect colors_at(tab, [45.0, 48.5, 75.0, 110.0], 95) == [red, yellow, green, red]
}

test "a double click finishes a line, and keeps its last corner" {
  tab = open_blank("Line")
  click_each(tab, [(50, 50), (100, 50)])
  point_to(tab, 100, 100)
  tab.double_click(css("#face"))
  expect tab.count(css(".handle")) == 3
  expect colors_at(tab, [75.0, 96.5, 100.0], 80) == [red, yellow, green]
}

test "a freehand loop becomes a smooth outline" {
  tab = open_blank("Outline")
  drag_through(tab, List.filled_by(25, i => {
    angle = F64(i * 15).to_radians()
    (120.0 + 30.0 * angle.cos(), 80.0 + 30.0 * angle.sin())
  }))

  expect tab.is_checked("Smooth curves") and tab.count(css(".flags")) == 0
  expect colors_at(tab, [85.0, 88.5, 92.0, 148.0, 155.0], 80) == [red, yellow, green, green, red]
}

test "a straight drag makes no outline, and she's told why" {
  tab = open_blank("Outline")
  drag_through(tab, [(50, 50), (80, 50), (110, 50)])
  expect tab.has_text(css(".toasts"), "An outline has to go round some cloth.")
    and tab.is_disabled("Undo")
}

test "each dot gets its own name, and a double click leaves it a dot" {
  tab = open_blank("Dot")
  click_each(tab, [(50, 50)])
  tab.click("Dot")
  point_to(tab, 90, 50)
  tab.double_click(css("#face"))
  expect tab.value("Shape's name") == "Dot 2" and tab.count(css(".handle")) == 1
}

test "a shape with too few corners is dropped when she goes to step through" {
  tab = open_blank("Outline")
  click_each(tab, [(50, 50), (100, 50)])
  tab.click("Step through")
  click_each(tab, [(100, 100)])
  tab.click("Design")
  expect tab.count(css(".handle")) == 0 and tab.is_disabled("Undo")
}

test "her corners stay when she clicks the tool that she's already using" {
  tab = open_blank("Line")
  click_each(tab, [(50, 50), (100, 50), (100, 100)])
  tab.click("Line")
  expect tab.is_visible("3 corners so far")
}

// A triangle that she hasn't yet closed, beside a box.
fn open_unfinished() -> BrowserTab {
  tab = open_with(design_of([box(150, 20, 170, 40, 1)]))
  tab.click("Outline")
  click_each(tab, [(50, 50), (100, 50), (100, 100)])
  tab
}

test "whatever she turns to, the corners that make a shape are kept as one" {
  set_time_limit(120s)
  tab = open_unfinished()
  if each(true, false) {
    tab.click(each("Select", "Line", "Dot", "Box", "Step through", "Print guides"))
  } else {
    tab.press(each("s", "l", "d", "ctrl+p"))
  }

  tab.reload()
  expect colors_at(tab, [55.0, 90.0], 70) == [red, green] and tab.browser_messages() == []
}

test "the browser asks before a reload loses her corners, unless she has canceled them" {
  tab = open_unfinished()
  cancels = each(false, true)
  if cancels { tab.press("escape") }
  tab.reload()
  expect tab.texts(css(".shapes li")) == ["Box"]
  expect tab.browser_messages().has("Leave site?") == not cancels
}

test "a full panel says so before she has drawn anything" {
  tab = open_with(design_of(List.filled(60, box(20, 20, 30, 30, 1))))
  tab.click("Outline")
  expect tab.attribute(role(:button, "Select"), "aria-pressed") == "true"
  expect tab.has_text(css(".toasts"), "A panel can have 60 shapes.")
}

test "a full panel takes no dot, and says why" {
  tab = open_with(design_of(List.filled(60, box(20, 20, 30, 30, 1))))
  tab.click("Dot")
  click_each(tab, [(100, 100)])
  expect tab.has_text(css(".toasts"), "A panel can have 60 shapes.") and tab.is_disabled("Undo")
}
