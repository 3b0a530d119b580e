// Opens a sample or a saved design in place of this one, and saves this one as a file.
import browser
import json
import widgets/toasts
import ../rules/design { Design, from_json }
import ./bench
import ./pen
import ./selection
import ./slice
import ./studio

// The largest design that the page can make is a fifth of this.
const most_bytes = 1_000_000

pub fn open(next: Design) {
  pen.pick_up(none)
  has_changed = next != studio.design
  selection.select(none)
  slice.choose(none)
  bench.go_to(0)
  studio.replace_with(next)
  if has_changed {
    toasts.show("Opened “{next.title}”. Undo brings back the design before it.")
  }
}

pub action open_file(file: File) {
  queue if running

  text = if Files.size(file) <= most_bytes { await Files.read_text(file) } else { none }
  if from_json(text else "") is some(next) {
    open(next)
  } else {
    toasts.show("That file isn't a design that was saved from this page.", kind: :error)
  }
}

pub fn save() {
  Files.download(File([json.encode(studio.design)], "{studio.design.title}.mola.json"))
}
