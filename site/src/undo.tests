// Undo takes back her corners, and then her edits.
import random
import test_tabs { BrowserTab, css }
import ./rules/helpers { box, design_of }
import ./visitor {
  click_each, colors_at, drag_through, green, open_with, press_each, red, saved_design,
}

with test_tabs

test "the Undo button takes back the last corner, and leaves the edit before it" {
  tab = open_with(design_of([]))
  for control in ["Increase Folding allowance", "Outline"] { tab.click(control) }
  click_each(tab, [(100, 60), (140, 60), (140, 100), (100, 100)])
  for control in ["Undo", "Finish"] { tab.click(control) }
  expect tab.count(css(".handle")) == 3 and colors_at(tab, [105.0, 135.0], 85) == [red, green]
  tab.click("Done")
  expect tab.value("Folding allowance") == "2"
}

test "the Undo button takes back a corner, though there's nothing else to undo" {
  tab = open_with(design_of([]))
  tab.click("Outline")
  click_each(tab, [(100, 60)])
  expect tab.is_enabled("Undo")
  tab.click("Undo")
  expect tab.count(css(".handle")) == 0 and tab.is_disabled("Undo")
}

// What's left to take back: her corners, and her raisings of the allowance.
fn undoable(tab: BrowserTab) -> (Int, Int) {
  allowance = saved_design(tab).allowance
  (tab.count(css(".handle")), (allowance - 150) / 50)
}

test "the Undo button and its key take back corners and then edits, however she mixed them" {
  set_time_limit(180s)
  (tool, uses_button) = (each("Line", "Outline"), each(false, true))
  tab = open_with(design_of([]))
  tab.click(tool)
  var corners = 0, edits = 0
  var rng = random.new(tool.size)
  for _ in 0..30 {
    match rng.below(4) {
      0 => {
        press_each(tab, "k shift+right space")
        corners += 1
      }
      1 if edits < 5 => {
        tab.click("Increase Folding allowance")
        edits += 1
      }
      else => if corners + edits > 0 {
        if uses_button { tab.click("Undo") } else { tab.press("ctrl+z") }
        if corners > 0 { corners -= 1 } else { edits -= 1 }
      }
    }

    expect undoable(tab) == (corners, edits) and tab.is_enabled("Undo") == (corners + edits > 0)
  }
}

test "Undo goes back 200 steps, and each press of an arrow is one" {
  set_time_limit(180s)
  tab = open_with(design_of([box(20, 20, 40, 40, 1)]))
  drag_through(tab, [(30, 24)])
  press_each(tab, "right ".repeat(201))
  for _ in 0..200 {
    expect tab.is_enabled("Undo")
    tab.click("Undo")
  }

  expect tab.is_disabled("Undo")
  expect saved_design(tab).shapes.map(shape => shape.points) == [box(20.5, 20, 40.5, 40, 1).points]
}
