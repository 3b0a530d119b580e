import test_tabs { css, role, wait }
import ../rules/helpers { at, box, channel, design_of, outline }
import ../rules/shape { Shape }
import ../visitor { colors_at, crowded, loops_in, open_steps, open_with, red, yellow }

with test_tabs

test "a narrow strip is listed with its width, and marked where it is" {
  tab = open_with(crowded())
  expect tab.texts(css(".verdict, .flags strong, .flags p")) == [
    "1 place too narrow to hem",
    "2 mm strip in layer 1, red",
    "Between “Left” and “Right”. It needs 3 mm to hide both hems.",
  ]

  marks = loops_in(tab, "#face .pinches").flatten()
  expect marks.size > 100
    and marks.all(point => point.distance_to_segment(at(41, 20), at(41, 40)) < 150.0)
  tab.click("Decrease Folding allowance")
  expect tab.texts(css(".verdict")) == ["Every strip and channel has its 2 mm"]
  expect tab.count(css(".flag-mark, .flags")) == 0
}

test "a step lists only the flags that it would cut" {
  tab = open_steps(crowded())
  for steps in 0..=9 {
    tab.type("Steps done", "{steps}")
    expect tab.count(css(".flags li")) == if steps is 3 | 6 { 1 } else { 0 }
  }
}

test "she rewinds from a flag, widens the channel, and goes on from where she was" {
  ring = Shape { ..box(20, 20, 60, 60, 0, channels: [channel(2.5, 1)]), name: "Ring" }
  tab = open_steps(design_of([box(100, 20, 120, 40, 1), ring]))
  tab.type("Steps done", "3")
  expect tab.is_visible("2.5 mm channel in layer 1, red")
  expect tab.is_visible("In “Ring”. It needs 3 mm of cloth to make both hems.")
  tab.click("Adjust Ring")
  expect tab.texts(css(".squeeze")) == ["2.5 mm"]
  tab.click("Increase Channel 1 width")
  expect tab.count(css(".squeeze, .flags")) == 0
  tab.click("Step through")
  expect tab.value("Steps done") == "3" and tab.is_enabled("Next step")
}

test "adjusting at the second cut of a strip rewinds to before the first" {
  tab = open_steps(crowded())
  tab.type("Steps done", "6")
  tab.click("Adjust Right")
  expect tab.value("Shape's name") == "Right"
  tab.click("Step through")
  expect tab.value("Steps done") == "3"
}

test "Look takes the section to the place, until she follows the work again" {
  tab = open_with(crowded())
  tab.click("Look at place 1")
  expect tab.texts(css(".squeeze")) == ["2 mm"]
  tab.click("Follow the work")
  expect tab.count(css(".squeeze")) == 0
}

test "a strip between two points stops Play, and the section and the guide reach both points" {
  tab = open_steps(design_of([
    outline([at(25, 33.2), at(40.1, 40.2), at(25, 47.2)], 1),
    outline([at(57.4, 33.2), at(42.3, 40.2), at(57.4, 47.2)], 1),
  ]))

  expect tab.texts(css(".flags strong")) == ["2.2 mm strip in layer 1, red"]
  tab.click(css(".play"))
  wait(10s)
  expect tab.value("Steps done") == "3"
  expect tab.texts(css(".flags strong, .squeeze")).sorted()
    == ["2.2 mm", "2.2 mm strip in layer 1, red"]
  tab.click("Look at place 1")
  tab.type("Steps done", "6")
  expect tab.texts(css(".above .band span")).has("2.2")
  expect colors_at(tab, [40.0, 40.2, 42.2, 42.4], 40.2) == [yellow, red, red, yellow]

  tab.click("Print guides")
  folds = loops_in(tab, `.guide[data-layer="0"] .folding`).flatten()
  expect [at(40.1, 40.2), at(42.3, 40.2)].all(
    tip => folds.any(point => point.distance(tip) <= 10.0)
  )
}

test "a flag asks for more than it names, even if a file gives an allowance in hundredths" {
  tab = open_with(design_of([box(20, 20, 40, 40, 1), box(42.97, 20, 60, 40, 1)], allowance: 152))
  expect tab.texts(css(".flags strong, .flags p"))
    == ["3 mm strip in layer 1, red", "Between “Box” and “Box”. It needs 3.1 mm to hide both hems."]
}
