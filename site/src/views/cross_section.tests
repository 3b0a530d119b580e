import test_tabs { BrowserTab, css }
import ../rules/design { Order }
import ../rules/geometry { Point }
import ../rules/helpers { at, box, channel, design_of, stroke }
import ../rules/samples { Sample }
import ../visitor {
  crowded, drag_through, green, loops_in, open_steps, open_with, red, rgb, window, yellow,
}

with test_tabs

// Where the only match starts in its lane and how wide it is, in whole percent.
fn span(tab: BrowserTab, selector: Str) -> List<Text> {
  style = tab.attribute(css(selector), "style") else ""
  ["left: ", "width: "].map(name => {
    value = style.cut_text(name).1 else "0%"
    (value.cut('%').0.to_float() else never).to_fixed(0)
  })
}

// The line is 50 mm long, and starts 8 mm before the red edge. So 2% is a millimetre.
test "the section shows where the scissors go, then the hem, and then the stitch" {
  tab = open_steps(window())
  expect tab.has_text(css(".cross-section header"), "50 mm from A to B.")
  expect tab.count(css(`.lane[data-layer="0"] .snip`)) == 2
  expect span(tab, ".piece + .snip")[0] == "20"
  tab.type("Steps done", "2")
  expect span(tab, ".hem:not(.left)") == ["12", "4"] and tab.count(css(".sewn, .snip")) == 0
  tab.type("Steps done", "6")
  expect span(tab, `.lane[data-layer="1"] .hem.sewn:not(.left)`) == ["22", "4"]
  expect tab.texts(css(".above .band span")) == ["5", "30", "5"]
  expect tab.count(css(`.lane[data-layer="2"] > *`)) == 1
}

test "before a flagged cut, the section is across the narrow place" {
  tab = open_steps(crowded())
  expect tab.count(css(".squeeze")) == 0
  tab.type("Steps done", "3")
  expect tab.texts(css(`.lane[data-layer="0"] .squeeze`)) == ["2 mm"]
  expect span(tab, ".squeeze") == ["50", "6"] and tab.count(css(".clashes")) == 0
  tab.type("Steps done", "8")
  expect tab.count(css(".clashes")) == 1
}

test "while she designs, the section goes to the shape that she selects" {
  tab = open_with(crowded())
  expect tab.texts(css(".above .band span")) == ["20"]
  tab.click("Right")
  expect tab.texts(css(".above .band span")) == ["2"] and tab.texts(css(".squeeze")) == ["2 mm"]
}

fn has_color(tab: BrowserTab, selector: Str, color: Str) -> Bool {
  tab.count(css(selector)) > 0 and tab.count(css("{selector}:not([style*=\"{rgb(color)}\"])")) == 0
}

test "each layer and each band is in its own cloth's color" {
  tab = open_with(window())
  for layer, color in [red, yellow, green] {
    expect has_color(tab, ".lane[data-layer=\"{layer}\"] > :is(.piece, .hem)", color)
    expect has_color(
      tab,
      ".above > :is(:nth-child({layer + 1}), :nth-last-child({layer + 1}))",
      color,
    )
  }
}

// Goes through the cut at this position, and reads what its layer shows at each step.
fn expect_cut_shown(tab: BrowserTab, position: Int) {
  tab.type("Steps done", "{3 * position}")
  layer = tab.texts(css(".step h2"))[0].cut_last(' ').1?.to_int() else never
  lane = ".lane[data-layer=\"{layer - 1}\"]"
  line = tab.attribute(css(".section-line"), "d")
  (hems, stitches) = (tab.count(css("{lane} .hem")), tab.count(css("{lane} .sewn")))
  expect tab.count(css("{lane} .snip")) > 0
  tab.type("Steps done", "{3 * position + 2}")
  expect tab.count(css("{lane} .hem")) > hems and tab.count(css("{lane} .sewn")) == stitches
  expect tab.attribute(css(".section-line"), "d") == line
}

test "the section shows each of the turtle's cuts, in either order" {
  set_time_limit(180s)
  var design = Sample.turtle.design()
  design.order = each(Order.by_layer, Order.by_shape)
  tab = open_steps(design)
  expect tab.is_visible("Next: step 1 of 60")
  for position in 0..20 { expect_cut_shown(tab, position) }
}

test "the section reaches a cut that's inside two wide channels" {
  tab = open_steps(design_of([
    box(80, 60, 140, 100, 3, channels: [channel(22, 2), channel(22, 1)]),
  ]))
  for position in 0..3 { expect_cut_shown(tab, position) }
}

test "a slit shows its width between two hems, whichever way it lies, and when it's selected" {
  (from, to) =
    each((at(60, 80), at(180, 80)), (at(120, 40), at(120, 120)), (at(80, 40), at(160, 120)))
  tab = open_steps(design_of([stroke([from, to], 3, 1)]))
  tab.type("Steps done", "2")
  expect tab.texts(css(".above .band span")) == ["3"] and tab.count(css(".hem")) == 2
  tab.click("Design")
  tab.click(css(".shapes button"))
  expect tab.texts(css(".above .band span")) == ["3"] and tab.count(css(".hem.sewn")) == 2
}

// Whether A and B are at these points on the face, to within 0.1 mm.
fn runs_between(tab: BrowserTab, from: Point, to: Point) -> Bool {
  ends = loops_in(tab, ".section-line")[0]
  ends[0].distance(from) <= 10.0 and ends[1].distance(to) <= 10.0
}

test "a box is crossed as a slit only if it's five times as long as it's wide" {
  (right, from, to) = each((110.0, at(85, 55), at(85, 105)), (109.0, at(52, 80), at(102, 80)))
  expect runs_between(open_steps(design_of([box(60, 75, right, 85, 1)])), from, to)
}

test "a section that she has dragged stays there for the next cut, until she follows the work" {
  tab = open_steps(design_of([box(20, 20, 60, 60, 1), box(150, 100, 190, 140, 1)]))
  drag_through(tab, [(62, 40), (82, 40)])
  tab.type("Steps done", "3")
  expect runs_between(tab, at(12, 40), at(82, 40)) and tab.count(css(".snip")) == 0
  tab.click("Follow the work")
  expect runs_between(tab, at(142, 120), at(192, 120)) and tab.count(css(".snip")) == 2
}
