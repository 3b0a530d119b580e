// A control stays under the pointer while flags come and go.
import test_tabs { BrowserTab, css, role }
import ./rules/design { Design }
import ./rules/helpers { box, design_of }
import ./rules/samples { Sample }
import ./visitor { open_with }

with test_tabs

fn open_sized(design: Design, size: (Int, Int)) -> BrowserTab {
  tab = open_with(design)
  tab.resize(size.0, size.1)
  tab
}

// These are 3 mm apart, so they're flagged once the allowance is over 1.5 mm.
fn two_boxes() -> Design {
  design_of([box(100, 20, 140, 40, 1), box(100, 43, 140, 60, 1)])
}

// The mouse goes to 5 pixels left of the button's middle, and stays there.
fn click_in_place(tab: BrowserTab, label: Str, times: Int) {
  tab.hover(label)
  button = tab.bounding_box(role(:button, label))
  tab.point_at(role(:button, label), button.width / 2.0 - 5.0, button.height / 2.0)
  for _ in 0..times {
    tab.pointer_down()
    tab.pointer_up()
  }
}

// The allowance, and how many cloths and flags there are.
fn summary(tab: BrowserTab) -> (Text, Int, Int) {
  (tab.value("Folding allowance"), tab.count(css(".cloth-row")), tab.count(css(".flags li")))
}

test "two clicks on the allowance's + raise it twice, and two on its − bring it back" {
  tab = open_sized(two_boxes(), (1366, 768))
  click_in_place(tab, "Increase Folding allowance", 2)
  expect summary(tab) == ("2.5", 4, 1)
  click_in_place(tab, "Decrease Folding allowance", 2)
  expect summary(tab) == ("1.5", 4, 0)
}

test "a click on Add a cloth counts, just after she has typed an allowance" {
  tab = open_sized(two_boxes(), (1366, 768))
  tab.type("Folding allowance", "2")
  click_in_place(tab, "Add a cloth", 1)
  expect summary(tab) == ("2", 5, 1)
}

test "three clicks raise the Reef fish's allowance three times, on any screen" {
  set_time_limit(120s)
  tab = open_sized(Sample.fish.design(), each((1366, 768), (820, 1100), (390, 800)))
  click_in_place(tab, "Increase Folding allowance", 3)
  expect tab.value("Folding allowance") == "3"
}
