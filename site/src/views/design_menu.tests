import json
import test_tabs { BrowserTab, css, open_blank_tab, role }
import ../visitor { open_with, window }

with test_tabs

test "a sample replaces the design, and Undo brings hers back" {
  tab = open_with(window())
  tab.click("Window")
  tab.click("New")
  tab.click(role(:menuitem, "First lesson"))
  tab.click("Replace it")
  expect tab.texts(css(".shapes li")) == ["Diamond", "Suns"]
  tab.click("Undo")
  expect tab.texts(css(".shapes li")) == ["Window"]
}

test "a saved file opens again, and any other is refused" {
  tab = open_with(window())
  tab.type("Design's title", "Lesson 2")
  tab.click("Save to a file")
  [file] = tab.downloads() else never
  expect file.name == "Lesson 2.mola.json"
  tab.click("New")
  tab.click(role(:menuitem, "Blank panel"))
  tab.click("Replace it")
  tab.add_file("notes.json", "application/json", `{"title":"Notes"}`)
  tab.type(css("input[type=file]"), "notes.json")
  expect tab.has_text(css(".toasts"), "That file isn't a design")
    and tab.value("Design's title") == "My mola"
  tab.add_file("lesson.json", "application/json", file.body)
  tab.type(css("input[type=file]"), "lesson.json")
  expect tab.value("Design's title") == "Lesson 2" and tab.texts(css(".shapes li")) == ["Window"]
}

test "a first visit, or storage that can't be read, opens on the fish" {
  tab = open_blank_tab()
  tab.store(:local, "design", "[1, 2")
  tab.visit("/")
  expect tab.value("Design's title") == "Reef fish"
}

test "a look at a sample doesn't cost her the design that she was making" {
  tab = open_with(window())
  tab.click("New")
  tab.click(role(:menuitem, "Blank panel"))
  tab.reload()
  expect tab.texts(css(".shapes li")) == ["Window"]
}

fn open_lesson(tab: BrowserTab, is_file: Bool) {
  if is_file {
    tab.add_file("lesson.json", "application/json", json.encode(Sample.lesson.design()))
    tab.type(css("input[type=file]"), "lesson.json")
  } else {
    tab.click("New")
    tab.click(role(:menuitem, "First lesson"))
  }
}

test "a design that she has changed at all is replaced only if she agrees" {
  set_time_limit(120s)
  tab = open_with(Sample.blank.design())
  tab.click(each("Add a cloth", "Increase Folding allowance"))
  hers = tab.stored(:local, "design")
  open_lesson(tab, each(false, true))
  expect tab.stored(:local, "design") == hers
  answer = each("Cancel", "Replace it")
  tab.click(answer)
  expect tab.stored(:local, "design")
    == if answer == "Cancel" { hers } else { json.encode(Sample.lesson.design()) }
}

test "a sample that she hasn't changed is replaced with no question" {
  tab = open_with(Sample.blank.design())
  open_lesson(tab, each(false, true))
  expect tab.value("Design's title") == "First lesson"
}
