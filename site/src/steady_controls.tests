// A control stays under the pointer while flags come and go.
import test_tabs { BoundingBox, BrowserTab, css, role, wait }
import ./rules/design { Design }
import ./rules/helpers { box, design_of, named }
import ./rules/samples { Sample }
import ./visitor { open_with }

with test_tabs

fn open_sized(design: Design, size: (Int, Int)) -> BrowserTab {
  tab = open_with(design)
  tab.resize(size.0, size.1)
  tab
}

// These are 3 mm apart, so they're flagged once the allowance is over 1.5 mm.
fn two_boxes() -> Design {
  design_of([box(100, 20, 140, 40, 1), box(100, 43, 140, 60, 1)])
}

// The mouse goes to 5 pixels left of the button's middle, and stays there.
fn click_in_place(tab: BrowserTab, label: Str, times: Int) {
  tab.hover(label)
  button = tab.bounding_box(role(:button, label))
  tab.point_at(role(:button, label), button.width / 2.0 - 5.0, button.height / 2.0)
  for _ in 0..times {
    tab.pointer_down()
    tab.pointer_up()
  }
}

// The allowance, and how many cloths and flags there are.
fn summary(tab: BrowserTab) -> (Text, Int, Int) {
  (tab.value("Folding allowance"), tab.count(css(".cloth-row")), tab.count(css(".flags li")))
}

test "two clicks on the allowance's + raise it twice, and two on its − bring it back" {
  tab = open_sized(two_boxes(), (1366, 768))
  click_in_place(tab, "Increase Folding allowance", 2)
  expect summary(tab) == ("2.5", 4, 1)
  click_in_place(tab, "Decrease Folding allowance", 2)
  expect summary(tab) == ("1.5", 4, 0)
}

test "a click on Add a cloth counts, just after she has typed an allowance" {
  tab = open_sized(two_boxes(), (1366, 768))
  tab.type("Folding allowance", "2")
  click_in_place(tab, "Add a cloth", 1)
  expect summary(tab) == ("2", 5, 1)
}

test "three clicks raise the Reef fish's allowance three times, on any screen" {
  set_time_limit(120s)
  tab = open_sized(Sample.fish.design(), each((1366, 768), (820, 1100), (390, 800)))
  click_in_place(tab, "Increase Folding allowance", 3)
  expect tab.value("Folding allowance") == "3"
}

// Six boxes that are 3 mm apart. The first gap is so near the edge that its section is shorter.
fn six_boxes() -> Design {
  design_of(
    List.filled_by(6, i => {
      left = 9.0 + 23.0 * F64(i)
      named("Box {i + 1}{" of six".repeat(i % 3)}", box(left, 9, left + 20.0, 17.7, 1))
    }),
    allowance: 130,
  )
}

// Every control but the flags' own.
fn controls(tab: BrowserTab) -> List<BoundingBox> {
  tab.bounding_boxes(css(":is(button, input, select, #face):not(.flags *, .verdict *)"))
}

test "flags that come or go move no other control, on any screen and however it's scrolled" {
  set_time_limit(180s)
  size = each((1366, 768), (900, 560), (820, 1100), (390, 800), (320, 568))
  tab = open_sized(six_boxes(), size)
  tab.type("Folding allowance", "2.3")
  tab.press("enter")
  for screen in ["Select", "Box 2 of six", "Step through"] {
    tab.click(screen)
    for distance in [-5000.0, 5000.0] {
      tab.scroll_by(css(".panel > :first-child"), 0, distance)
      flagged = controls(tab)
      tab.press("ctrl+z")
      expect tab.count(css(".flags li")) == 0 and controls(tab) == flagged
      tab.press("ctrl+shift+z")
      expect tab.count(css(".flags li")) > 0 and controls(tab) == flagged
    }
  }
}

test "the count by the tools leads to the list, where the last flag can be reached too" {
  set_time_limit(120s)
  size = each((1366, 768), (390, 800))
  tab = open_sized(six_boxes(), size)
  tab.type("Folding allowance", "2")
  tab.press("enter")
  tab.click("5 places too narrow to hem")
  wait(1s)
  first = tab.bounding_boxes(css(".flags li"))[0]
  expect first.y >= 0.0 and first.y + first.height <= F64(size.1)
  tab.click("Look at place 5")
  expect tab.is_visible("Follow the work")
}
