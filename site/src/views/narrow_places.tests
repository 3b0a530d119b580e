import test_tabs { css, role, wait }
import ../rules/helpers { at, box, channel, design_of, outline, small_triangle }
import ../rules/shape { Shape }
import ../visitor { colors_at, crowded, green, loops_in, open_steps, open_with, red, yellow }

with test_tabs

test "a narrow strip is listed with its width, and marked where it is" {
  tab = open_with(crowded())
  expect tab.texts(css(".verdict, .flags strong, .flags p")) == [
    "1 place too narrow to hem",
    "2 mm strip in layer 1, red",
    "Between “Left” and “Right”. It needs 3 mm to hide both hems.",
  ]

  marks = loops_in(tab, "#face .marks").flatten()
  expect marks.size > 100
    and marks.all(point => point.distance_to_segment(at(41, 20), at(41, 40)) < 150.0)
  tab.click("Decrease Folding allowance")
  expect tab.texts(css(".verdict")) == ["Every strip and channel has its 2 mm"]
  expect tab.count(css(".flag-mark, .flags")) == 0
}

test "a strip is taken to the nearest tenth, so 2.96 mm passes and 2.93 doesn't" {
  (left, flags): (F64, List<Text>) = each((42.96, []), (42.93, ["2.9 mm strip in layer 1, red"]))
  tab = open_with(design_of([box(20, 20, 40, 40, 1), box(left, 20, 60, 40, 1)]))
  expect tab.texts(css(".flags strong")) == flags
}

test "a crumb is left out with no flag, and a slightly larger island is kept and flagged" {
  (end, color, flags): (F64, Text, List<Text>) =
    each((50.7, yellow, []), (51, red, ["1 mm strip in layer 1, red"]))
  tab = open_with(design_of([box(20, 20, 80, 80, 1), box(50, 50, end, end, 0)]))
  expect colors_at(tab, [50.35], 50.35) == [color] and tab.texts(css(".flags strong")) == flags
}

test "a step lists only the flags that it would cut" {
  tab = open_steps(crowded())
  for steps in 0..=9 {
    tab.type("Steps done", "{steps}")
    expect tab.count(css(".flags li")) == if steps is 3 | 6 { 1 } else { 0 }
  }
}

test "she rewinds from a flag, widens the channel, and goes on from where she was" {
  ring = Shape { ..box(20, 20, 60, 60, 0, channels: [channel(2.5, 1)]), name: "Ring" }
  tab = open_steps(design_of([box(100, 20, 120, 40, 1), ring]))
  tab.type("Steps done", "3")
  expect tab.is_visible("2.5 mm channel in layer 1, red")
  expect tab.is_visible("In “Ring”. It needs 3 mm of cloth to make both hems.")
  tab.click("Adjust Ring")
  expect tab.texts(css(".squeeze")) == ["2.5 mm"]
  tab.click("Increase Channel 1 width")
  expect tab.count(css(".squeeze, .flags")) == 0
  tab.click("Step through")
  expect tab.value("Steps done") == "3" and tab.is_enabled("Next step")
}

test "adjusting at the second cut of a strip rewinds to before the first" {
  tab = open_steps(crowded())
  tab.type("Steps done", "6")
  tab.click("Adjust Right")
  expect tab.value("Shape's name") == "Right"
  tab.click("Step through")
  expect tab.value("Steps done") == "3"
}

test "Look takes the section to the place, until she follows the work again" {
  tab = open_with(crowded())
  tab.click("Look at place 1")
  expect tab.texts(css(".squeeze")) == ["2 mm"]
  tab.click("Follow the work")
  expect tab.count(css(".squeeze")) == 0
}

test "a strip between two points stops Play, and the section and the guide reach both points" {
  tab = open_steps(design_of([
    outline([at(25, 33.2), at(40.1, 40.2), at(25, 47.2)], 1),
    outline([at(57.4, 33.2), at(42.3, 40.2), at(57.4, 47.2)], 1),
  ]))

  expect tab.texts(css(".flags strong")) == ["2.2 mm strip in layer 1, red"]
  tab.click(css(".play"))
  wait(10s)
  expect tab.value("Steps done") == "3"
  expect tab.texts(css(".flags strong, .squeeze")).sorted()
    == ["2.2 mm", "2.2 mm strip in layer 1, red"]
  tab.click("Look at place 1")
  tab.type("Steps done", "6")
  expect tab.texts(css(".above .band span")).has("2.2")
  expect colors_at(tab, [40.0, 40.2, 42.2, 42.4], 40.2) == [yellow, red, red, yellow]

  tab.click("Print guides")
  folds = loops_in(tab, `.guide[data-layer="0"] .folding`).flatten()
  expect [at(40.1, 40.2), at(42.3, 40.2)].all(
    tip => folds.any(point => point.distance(tip) <= 10.0)
  )
}

test "a flag asks for more than it names, even if a file gives an allowance in hundredths" {
  tab = open_with(design_of([box(20, 20, 40, 40, 1), box(42.97, 20, 60, 40, 1)], allowance: 152))
  expect tab.texts(css(".flags strong, .flags p"))
    == ["3 mm strip in layer 1, red", "Between “Box” and “Box”. It needs 3.1 mm to hide both hems."]
}

test "a small island's flag says that a circle has to fit, and Look goes through it" {
  triangle = Shape { ..outline([at(45, 55), at(54.4, 55), at(49.7, 46.86)], 0), name: "Peak" }
  tab = open_with(design_of([box(20, 20, 80, 80, 1), triangle], allowance: 400))
  expect tab.texts(css(".verdict, .flags strong, .flags p")) == [
    "1 place too narrow to hem",
    "5.4 mm strip in layer 1, red",
    "In “Peak”. The island needs room for a circle 8 mm across, "
      + "and the largest that fits is 5.4 mm.",
  ]

  tab.click("Look at place 1")
  expect tab.texts(css(".squeeze")) == ["5.4 mm"]
  expect tab.texts(css(".above .band span")).has("8.1")
}

test "each small hole in a row has its circle, on the face and on its layer's guide" {
  tab = open_with(design_of([Shape { ..small_triangle(1), repeats: 10, spacing: 900 }]))
  expect tab.texts(css(".flags strong")) == ["2.4 mm channel in layer 1, red"]
  expect tab.has_text(css(".flags p"), "The hole needs room for a circle 3 mm across")
  circles = loops_in(tab, "#face .marks")
  expect circles.size == 10
  for n, circle in circles.sorted_by(each => each[0].x) {
    expect circle.all(point => point.distance(at(42.4 + 9.0 * F64(n), 48.8)).is_near(120.0, 5.0))
  }

  tab.click("Print guides")
  expect tab.count(css(".flag-mark")) == 1
  expect loops_in(tab, `.guide[data-layer="0"] .marks`) == circles
}

test "Play goes through the top layer, and stops before a small hole in the next" {
  tab = open_steps(design_of([box(20, 20, 80, 80, 1), small_triangle(2)]))
  tab.click(css(".play"))
  wait(10s)
  expect tab.value("Steps done") == "3" and colors_at(tab, [42.4], 48.8) == [yellow]
  expect tab.texts(css(".flags strong")) == ["2.4 mm channel in layer 2, yellow"]
  tab.click(css(".play"))
  wait(10s)
  expect colors_at(tab, [42.4], 48.8) == [green]
}

test "a flag that gives a taper's width also tells of the circle that it covers" {
  tab = open_with(design_of([outline([at(40, 50), at(45, 48.6), at(45, 51.4)], 1)]))
  expect tab.texts(css(".flags p")) == [
    "In “Box”. It needs 3 mm of cloth to make both hems. "
      + "Each hole also needs room for a circle that wide.",
  ]
}
