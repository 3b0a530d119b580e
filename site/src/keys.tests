// All that the pointer does on the face can be done with the keys. Each test begins with the
// crosshair in the middle of the panel, at 120 and 80 mm.
import json
import test_tabs { BrowserTab, css, wait }
import ./rules/design { Design }
import ./rules/geometry { Point }
import ./rules/helpers { at, box, design_of }
import ./visitor { drag_through, open_steps, open_with }

with test_tabs

fn play(tab: BrowserTab, keys: Str) {
  for key in keys.words() { tab.press(key) }
}

fn square() -> Design { design_of([box(115, 75, 130, 85, 1)]) }

fn saved_points(tab: BrowserTab) -> List<List<Point>> {
  json.decode<Design>(tab.stored(:local, "design") else never).shapes.map(shape => shape.points)
}

test "each kind of shape can be drawn with the keys" {
  tab = open_with(design_of([]))
  play(tab, "k d space")
  play(tab, "l left space shift+up space enter")
  play(tab, "o space shift+right space shift+down down space enter")
  expect saved_points(tab) == [
    [at(120, 80)],
    [at(119.5, 80), at(119.5, 75)],
    [at(119.5, 75), at(124.5, 75), at(124.5, 80.5)],
  ]
}
