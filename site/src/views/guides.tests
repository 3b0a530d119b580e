import test_tabs { BrowserTab, css, wait }
import ../rules/design { Design }
import ../rules/geometry { bounds, crossings, in_mm }
import ../rules/helpers { box, by_shape, design_of, named, run_together, sized, two_windows }
import ../rules/pattern { Pattern }
import ../rules/samples { Sample }
import ../visitor { crowded, loops_in, open_steps, open_with, window }

with test_tabs

fn open_guides(design: Design) -> BrowserTab {
  tab = open_with(design)
  tab.click("Print guides")
  tab
}

// Where each loop that a guide draws with this class starts, halfway down the window.
fn left_sides(tab: BrowserTab, layer: Int, class: Str) -> List<Text> {
  loops_in(tab, ".guide[data-layer=\"{layer}\"] .{class}")
    .map(points => in_mm(crossings(points, 6500).min() else never))
}

test "each layer's guide has its own lines" {
  tab = open_guides(window())
  expect tab.texts(css(".guide header")) == [
    "Layer 1, red Test · 1 cut · turn under 2 mm",
    "Layer 2, yellow Test · 1 cut · turn under 2 mm",
    "Layer 3, green Test · no cuts",
    "Base, black Test · no cuts",
  ]

  expect ["folding", "cutting", "above"].map(class => left_sides(tab, 0, class))
    == [["45 mm"], ["47 mm"], []]
  expect ["folding", "waste", "above"].map(class => left_sides(tab, 1, class))
    == [["50 mm"], ["52 mm"], ["45 mm"]]
  expect tab.texts(css(".order li")) == ["Window, 16 cm of seam", "Window, 12 cm of seam"]
}

test "a narrow place is on its own layer's guide, and the cuts are numbered in order" {
  tab = open_guides(crowded())
  expect tab.count(css(".flag-mark")) == 1
    and tab.count(css(`.guide[data-layer="0"] .flag-mark`)) == 1
  expect tab.texts(css(".cautions li")) == [
    "Too narrow: 2 mm strip in layer 1, red. Between “Left” and “Right”. It needs 3 mm to hide both hems.",
  ]

  expect tab.texts(css(".cut-number")) == ["1", "2", "3"]
    and tab.texts(css(".flag-number")) == ["1"]
  expect tab.texts(css(".order li")).map(line => Text(line.cut(',').0))
    == ["Alone", "Left", "Right"]
  expect tab.texts(css(`.order li[value="2"]`))[0].starts_with("Left")
}

test "on paper a guide is at full size and fits a sheet, even from a phone" {
  tab = open_guides(window())
  tab.resize(390, 800)
  tab.set_printing(true)
  in_millimetres = 25.4 / 96.0
  template = tab.bounding_boxes(css(".template"))[0]
  expect (template.width * in_millimetres).is_near(240.0, 0.1)
  expect (template.height * in_millimetres).is_near(160.0, 0.1)
  expect (tab.bounding_boxes(css(".ruler"))[0].width * in_millimetres).is_near(50.0, 0.1)

  // A4 paper is 210 mm high on its side, and the margins take 18 of those.
  expect tab.bounding_boxes(css(".guide")).all(sheet => sheet.height * in_millimetres < 192.0)
  expect not tab.is_visible(css(".bar")) and not tab.is_visible(css(".print-bar"))
}

fn sheet(row: Int, column: Int, layer: Int = 0) -> Text {
  ".guide[data-layer=\"{layer}\"][data-row=\"{row - 1}\"][data-column=\"{column - 1}\"]"
}

const six_sheets = [(1, 1), (1, 2), (2, 1), (2, 2), (3, 1), (3, 2)]

// How many of these each of layer 1's sheets has, on a blouse panel.
fn counts(tab: BrowserTab, selector: Str) -> List<Int> {
  six_sheets.map(((row, column)) => tab.count(css("{sheet(row, column)} {selector}")))
}

fn box_on_a_corner() -> Design {
  design_of([box(200, 130, 270, 180, 1)], panel: sized(400, 330))
}

test "a large guide comes row by row, and a layer with no cuts has one sheet" {
  tab = open_guides(box_on_a_corner())
  expect tab.count(css(".sheet")) == 10
  expect tab.texts(css(".guide h2"))
    == six_sheets.map(((row, column)) => "Layer 1, red · row {row}, column {column}")
      + ["Layer 2, yellow", "Layer 3, green", "Base, black"]
  expect tab.count(css(".whole")) == 3 and tab.count(css(".flag-mark")) == 0
  expect tab.has_text(css(".summary"), "Stack 4 cloths of 400 × 330 mm")
  expect tab.texts(css(".sheet-count")) == ["6 sheets", "1 sheet", "1 sheet", "1 sheet"]
  expect tab.texts(css(".order li")) == ["Box, 24 cm of seam"]
  for each_has in [".map .here", ".key-join", ".ruler"] {
    expect counts(tab, each_has) == [1, 1, 1, 1, 1, 1]
  }

  expect ["x", "y", "width", "height"].map(
    name => tab.attribute(css("{sheet(3, 2)} .here"), name) else ""
  ) == ["23000", "30000", "17000", "3000"]
}

test "a box over a join is on each sheet that it crosses, in its place" {
  tab = open_guides(box_on_a_corner())
  expect counts(tab, `.cutting:not([d=""])`) == [1, 1, 1, 1, 0, 0]
  expect counts(tab, ".cut-number").map(count => count > 0)
    == [true, true, true, true, false, false]
  expect tab.texts(css(".cut-number")).all(number => number == "1")
  expect tab.attribute(css("{sheet(2, 2)} .template"), "viewBox") == "23000 15000 24000 16000"
  ([fold], [cut]) =
    (loops_in(tab, "{sheet(2, 2)} .folding"), loops_in(tab, "{sheet(2, 2)} .cutting")) else never
  expect [fold, cut].map(line => in_mm((crossings(line, 16_500).max() else never) - 23_000))
    == ["40 mm", "38.5 mm"]
  expect in_mm(bounds(fold).bottom - 15_000) == "30 mm"
}

test "on paper, a sheet's marks and lines are at full size from its corner, and it fits the page" {
  set_time_limit(120s)
  var design = box_on_a_corner()
  design.title = "W".repeat(40)
  tab = open_guides(design)
  tab.set_printing(true)
  in_millimetres = 25.4 / 96.0
  for (row, column) in six_sheets[..4] {
    template = tab.bounding_box(css("{sheet(row, column)} .template"))
    (left, top) = (F64(column - 1) * 230.0, F64(row - 1) * 150.0)
    middles = tab.bounding_boxes(css("{sheet(row, column)} :is(.hem, .join-disc)")).map(each => {
      x = left + (each.x + each.width / 2.0 - template.x) * in_millimetres
      y = top + (each.y + each.height / 2.0 - template.y) * in_millimetres
      "{x.to_fixed(1)} {y.to_fixed(1)}"
    })

    expect ["235.0 155.0", "232.5 152.5", "237.5 157.5"].all(middle => middles.has(middle))
  }

  expect tab.bounding_boxes(css(".sheet")).all(each => each.height * in_millimetres < 192.0)
  expect not tab.overflows_horizontally(css("{sheet(1, 1)} footer"))
}

test "the summary fits one sheet, whatever the panel's proportions" {
  (width, height) = each((60, 500), (500, 60), (500, 500))
  tab = open_guides(design_of([box(20, 20, 40, 40, 1)], panel: sized(width, height)))
  tab.set_printing(true)
  expect tab.bounding_box(css(".summary")).height * 25.4 / 96.0 < 192.0
}

test "a strip that crosses a join is one flag, which is marked and numbered on both sheets" {
  tab = open_steps(
    design_of([box(200, 40, 270, 60, 1), box(200, 62, 270, 80, 1)], panel: sized(400, 330))
  )
  expect tab.texts(css(".flags strong")) == ["2 mm strip in layer 1, red"]
    and tab.is_visible("Cut anyway")
  tab.click(css(".play"))
  wait(10s)
  expect tab.value("Steps done") == "3"
  tab.click("Print guides")
  expect counts(tab, ".flag-mark") == [1, 1, 0, 0, 0, 0] and tab.count(css(".flag-mark")) == 2
  expect counts(tab, ".flag-number").map(count => count > 0)
    == [true, true, false, false, false, false]
  expect tab.texts(css(".flag-number")).all(number => number == "1")

  // Each sheet has the marks on its own side of the join, and both have those in the overlap.
  [left, right] = [1, 2].map(column => loops_in(tab, "{sheet(1, column)} .marks")) else never
  expect bounds(left.flatten()).left <= 20_010 and bounds(right.flatten()).right >= 26_990
  [on_left, on_right] =
    [left, right].map(marks => marks.filter(mark => 23_000 <= mark[0].x <= 24_000)) else never
  expect on_left == on_right and on_left.size >= 40
}

test "no line lies over a number, and no number over another or off its sheet" {
  set_time_limit(120s)
  tab = open_guides(Sample.fish.design().resized(sized(400, 330), :keep))
  expect tab.count(css(".template > path ~ .flag-number")) > 0
  expect tab.count(css(":is(.cut-number, .flag-number) ~ :not(.cut-number, .flag-number)")) == 0
  tab.set_printing(true)
  for (row, column) in six_sheets[..4] {
    template = tab.bounding_box(css("{sheet(row, column)} .template"))
    boxes = tab.bounding_boxes(css("{sheet(row, column)} :is(.cut-number, .flag-number)"))
    for number in boxes {
      expect boxes.count(other => other.overlaps(number)) == 1
      expect template.x <= number.x <= template.x + template.width - number.width
      expect template.y <= number.y <= template.y + template.height - number.height
    }
  }
}

test "each of the blouse's sheets has every line of its layer that reaches it, and no other's" {
  set_time_limit(240s)
  design = Sample.blouse.design()
  (tab, cuts) = (open_guides(design), Pattern(design).cuts)
  expect tab.count(css(".sheet")) == 20
  [upper, own] = [0, 1].map(
    layer => cuts.filter(cut => cut.layer == layer).flat_map(cut => cut.edges)
  ) else never
  for (row, column) in six_sheets {
    selector = sheet(row, column, layer: 1)
    (left, top) = ((column - 1) * 23_000, (row - 1) * 15_000)
    expect tab.attribute(css("{selector} .template"), "viewBox") == "{left} {top} 24000 16000"
    for (class, lines) in [
      ("folding", own.map(edge => edge.fold)),
      ("cutting", own.map(edge => edge.cutting_line)),
      ("above", upper.map(edge => edge.fold)),
    ] {
      drawn = loops_in(tab, "{selector} .{class}")
      reaching = lines.filter(line => {
        line.any(point => 0 <= point.x - left <= 24_000 and 0 <= point.y - top <= 16_000)
      })

      expect not reaching.is_empty() and reaching.all(line => drawn.has(line))
      expect drawn.all(line => lines.has(line))
    }
  }
}

test "shape by shape, the summary lists the cuts in order, and its advice fits" {
  tab = open_guides(by_shape(two_windows()))
  expect tab.texts(css(".order li")) == [
    "Left (layer 1, cut 1), 19 cm of seam",
    "Left (layer 2, cut 1), 16 cm of seam",
    "Right (layer 1, cut 2), 19 cm of seam",
    "Right (layer 2, cut 2), 16 cm of seam",
    "Right (layer 3, cut 1), 16 cm of seam",
  ]

  expect tab.count(css(".sheet")) == 5 and tab.count(css(".early")) == 0
  expect tab.texts(css(".sheet-count")) == ["1 sheet", "1 sheet", "1 sheet", "1 sheet"]
  expect tab.has_text(css(".summary"), "Work one shape at a time")
  expect not tab.has_text(css(".summary"), "from the top layer down")
  expect open_guides(two_windows()).has_text(css(".summary"), "Work from the top layer down.")
}

test "a cut that comes early keeps the number that it has on its guide" {
  tab = open_guides(by_shape(run_together()))
  expect tab.texts(css(".order li")).map(line => Text(line.cut(')').0))
    == ["Bar (layer 1, cut 2", "Deep (layer 2, cut 1", "Near (layer 1, cut 1"]
  expect tab.has_text(css(".early"), "a later one's cut comes early")
}

// Every line on the guides, and each number with its place.
fn drawn(tab: BrowserTab) -> List<Text?> {
  var found = List<Text?>()
  for layer in 0..2 {
    guide = sheet(1, 1, layer: layer)
    for class in [
      "hem",
      "waste",
      "cutting",
      "above",
      "folding",
      "leaders",
      "flag-mark:first-of-type .marks",
    ] {
      found.push(tab.attribute(css("{guide} .{class}"), "d"))
    }

    found.push(tab.texts(css("{guide} text")).join(" "))
    for number in tab.bounding_boxes(css("{guide} text")) {
      found.push("{number.x} {number.width}")
    }
  }

  found
}

test "the guides and the flags' numbers are the same in either order" {
  set_time_limit(120s)

  // The slit is too narrow in both its layers. Its flags come before Near's by shape, but not by
  // layer.
  design = design_of([named("Slit", box(20, 100, 22, 130, 2))] + run_together().shapes)
  tab = open_guides(design)
  before = (drawn(tab), tab.texts(css(".cautions li")))
  for control in ["Step through", "Shape by shape", "Print guides"] { tab.click(control) }
  expect (drawn(tab), tab.texts(css(".cautions li"))) == before and before.1.size == 3
}

test "shape by shape, the blouse's summary counts its sheets, and fits on one" {
  set_time_limit(240s)
  tab = open_guides(by_shape(Sample.blouse.design()))
  expect tab.texts(css(".sheet-count")) == ["6 sheets", "6 sheets", "6 sheets", "1 sheet"]
  expect tab.count(css(".order li")) == 23
  tab.set_printing(true)
  expect tab.bounding_box(css(".summary")).height * 25.4 / 96.0 < 192.0
}
