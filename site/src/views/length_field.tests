// These hold of a name's field too.
import test_tabs { BrowserTab, css, role }
import ../rules/design { Design }
import ../rules/helpers { at, box, channel, design_of, stroke }
import ../rules/shape { Shape }
import ../visitor { drag_through, open_with }

with test_tabs

table Field | label: Str          | is_shapes: Bool {
  title     | "Design's title"    | false
  allowance | "Folding allowance" | false
  shape     | "Shape's name"      | true
  middle    | "Middle width"      | true
  channel   | "Channel 1 width"   | true
  spacing   | "Spacing"           | true
}

type Leaving = click_cloth | click_shape | drag_shape | tap_shape | print

fn dots() -> Design {
  dot = stroke([at(30, 30)], 8, 2, channels: [channel(5, 1)])
  design_of([Shape { ..dot, name: "Dots", repeats: 2 }, box(100, 80, 140, 120, 1)])
}

fn typed_in(field: Field) -> BrowserTab {
  tab = open_with(dots())

  // A setting that needs Chromium takes the test there, where events come in their real order.
  tab.set_reduced_motion(true)
  if field.is_shapes { tab.click("Dots") }
  tab.type(role(:field, field.label), "3")
  tab
}

// What's saved once she has gone on to something else.
fn saved_after(tab: BrowserTab, leaving: Leaving) -> Text? {
  match leaving {
    :click_cloth => drag_through(tab, [(200, 30)])
    :click_shape => drag_through(tab, [(120, 90)])
    :drag_shape => drag_through(tab, [(120, 90), (150, 90)])
    :tap_shape => {
      tab.finger_down(css("#face"), 12_000, 9000)
      tab.finger_up()
    }
    :print => tab.press("ctrl+p")
  }

  saved = tab.stored(:local, "design")
  tab.close()
  saved
}

test "however she leaves a field, it's as if she had pressed Enter first" {
  set_time_limit(300s)
  (field, leaving) = (each(Field.all), each(Leaving.all))
  careful = typed_in(field)
  careful.press("enter")
  expected = saved_after(careful, leaving)
  expect saved_after(typed_in(field), leaving) == expected
}

test "an arrow steps from the length that she has typed" {
  tab = typed_in(:channel)
  (key, expected) = each(("up", "3.5"), ("down", "2.5"))
  tab.press(key)
  expect tab.value("Channel 1 width") == expected
}

test "the browser asks before a reload loses what she's typing" {
  tab = typed_in(each(Field.title, Field.allowance))
  tab.reload()
  expect tab.browser_messages() == ["Leave site?"]
}
