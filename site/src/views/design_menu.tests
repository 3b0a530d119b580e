import json
import test_tabs { BrowserTab, css, open_blank_tab, role }
import ../rules/helpers { box, design_of, sized }
import ../visitor { colors_at, open_file, open_with, red, window, yellow }

with test_tabs

test "a sample replaces the design, and Undo brings hers back" {
  tab = open_with(window())
  tab.click("Window")
  tab.click("New")
  tab.click(role(:menuitem, "First lesson"))
  tab.click("Replace it")
  expect tab.texts(css(".shapes li")) == ["Diamond", "Suns"]
  tab.click("Undo")
  expect tab.texts(css(".shapes li")) == ["Window"]
}

test "a saved file opens again, and any other is refused" {
  tab = open_with(window())
  tab.type("Design's title", "Lesson 2")
  tab.click("Save to a file")
  [file] = tab.downloads() else never
  expect file.name == "Lesson 2.mola.json"
  tab.click("New")
  tab.click(role(:menuitem, "Blank panel"))
  tab.click("Replace it")
  open_file(tab, `{"title":"Notes"}`)
  expect tab.has_text(css(".toasts"), "That file isn't a design")
    and tab.value("Design's title") == "My mola"
  open_file(tab, file.body)
  expect tab.value("Design's title") == "Lesson 2" and tab.texts(css(".shapes li")) == ["Window"]
}

test "a first visit, or storage that can't be read, opens on the fish" {
  tab = open_blank_tab()
  tab.store(:local, "design", "[1, 2")
  tab.visit("/")
  expect tab.value("Design's title") == "Reef fish"
}

test "a look at a sample doesn't cost her the design that she was making" {
  tab = open_with(window())
  tab.click("New")
  tab.click(role(:menuitem, "Blank panel"))
  tab.reload()
  expect tab.texts(css(".shapes li")) == ["Window"]
}

fn open_lesson(tab: BrowserTab, is_file: Bool) {
  if is_file {
    open_file(tab, json.encode(Sample.lesson.design()))
  } else {
    tab.click("New")
    tab.click(role(:menuitem, "First lesson"))
  }
}

test "a design that she has changed at all is replaced only if she agrees" {
  set_time_limit(120s)
  tab = open_with(Sample.blank.design())
  tab.click(each("Add a cloth", "Increase Folding allowance"))
  hers = tab.stored(:local, "design")
  open_lesson(tab, each(false, true))
  expect tab.stored(:local, "design") == hers
  answer = each("Cancel", "Replace it")
  tab.click(answer)
  expect tab.stored(:local, "design")
    == if answer == "Cancel" { hers } else { json.encode(Sample.lesson.design()) }
}

test "a sample that she hasn't changed is replaced with no question" {
  tab = open_with(Sample.blank.design())
  open_lesson(tab, each(false, true))
  expect tab.value("Design's title") == "First lesson"
}

// The page wrote this before a design had a size. It has a dot near the middle, and its mirror
// image.
const unsized = `{"title":"Old","allowance":150,"layers":[{"id":0,"dye":"red"},`
  + `{"id":1,"dye":"yellow"}],"shapes":[{"id":1,"name":"Dot","form":{"stroke":1000},`
  + `"points":[{"x":11400,"y":15000}],"fill":1,"channels":[],"is_smooth":false,`
  + `"mirror":"across","repeats":1,"spacing":1000}]}`

test "a design that was saved with no size opens at 240 × 160, from the browser or a file" {
  tab = open_blank_tab()
  is_file = each(false, true)
  tab.store(:local, "design", if is_file { json.encode(Sample.blank.design()) } else { unsized })
  tab.visit("/")
  if is_file { open_file(tab, unsized) }
  expect tab.attribute(css("#face"), "viewBox") == "0 0 24000 16000"
  expect colors_at(tab, [114.0, 120.0, 126.0], 151) == [yellow, red, yellow]
  expect colors_at(tab, [114.0], 153) == [red]
  expect tab.texts(css(".flags strong")) == ["2 mm strip in layer 1, red"]
}

test "a file with an impossible size, or a point off its own panel, is refused" {
  tab = open_with(window())
  text = json.encode(design_of([box(20, 20, 120, 60, 1)], panel: sized(400, 330)))
  open_file(tab, text.replace(`"width":40000`, each(`"width":60000`, `"width":10000`)))
  expect tab.has_text(css(".toasts"), "That file isn't a design")
  expect tab.texts(css(".shapes li")) == ["Window"] and tab.is_disabled("Undo")
}
