import test_tabs { BrowserTab, css }
import ../rules/design { Design }
import ../rules/geometry { crossings, in_mm }
import ../visitor { crowded, loops_in, open_with, window }

with test_tabs

fn open_guides(design: Design) -> BrowserTab {
  tab = open_with(design)
  tab.click("Print guides")
  tab
}

// Where each loop that a guide draws with this class starts, halfway down the window.
fn left_sides(tab: BrowserTab, layer: Int, class: Str) -> List<Text> {
  loops_in(tab, ".guide[data-layer=\"{layer}\"] .{class}")
    .map(points => in_mm(crossings(points, 6500).min() else never))
}

test "each layer's guide has its own lines" {
  tab = open_guides(window())
  expect tab.texts(css(".guide header")) == [
    "Layer 1, red Test · 1 cut · turn under 2 mm",
    "Layer 2, yellow Test · 1 cut · turn under 2 mm",
    "Layer 3, green Test · no cuts",
    "Base, black Test · no cuts",
  ]

  expect ["folding", "cutting", "above"].map(class => left_sides(tab, 0, class))
    == [["45 mm"], ["47 mm"], []]
  expect ["folding", "waste", "above"].map(class => left_sides(tab, 1, class))
    == [["50 mm"], ["52 mm"], ["45 mm"]]
  expect tab.texts(css(".order li")) == ["Window, 16 cm of seam", "Window, 12 cm of seam"]
}

test "a narrow place is on its own layer's guide, and the cuts are numbered in order" {
  tab = open_guides(crowded())
  expect tab.count(css(".flag-mark")) == 1
    and tab.count(css(`.guide[data-layer="0"] .flag-mark`)) == 1
  expect tab.texts(css(".cautions li")) == [
    "Too narrow: 2 mm strip in layer 1, red. Between “Left” and “Right”. It needs 3 mm to hide both hems.",
  ]

  expect tab.texts(css(".cut-number")) == ["1", "2", "3"]
  expect tab.texts(css(".order li")).map(line => Text(line.cut(',').0))
    == ["Alone", "Left", "Right"]
}

test "on paper a guide is at full size and fits a sheet, even from a phone" {
  tab = open_guides(window())
  tab.resize(390, 800)
  tab.set_printing(true)
  in_millimetres = 25.4 / 96.0
  template = tab.bounding_boxes(css(".template"))[0]
  expect (template.width * in_millimetres).is_near(240.0, 0.1)
  expect (template.height * in_millimetres).is_near(160.0, 0.1)
  expect (tab.bounding_boxes(css(".ruler"))[0].width * in_millimetres).is_near(50.0, 0.1)

  // A4 paper is 210 mm high on its side, and the margins take 18 of those.
  expect tab.bounding_boxes(css(".guide")).all(sheet => sheet.height * in_millimetres < 192.0)
  expect not tab.is_visible(css(".bar")) and not tab.is_visible(css(".print-bar"))
}
