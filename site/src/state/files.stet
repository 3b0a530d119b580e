// Opens a sample or a saved design in place of this one, and saves this one as a file.
import browser
import json
import widgets/dialog
import widgets/toasts
import ../rules/design { Design, from_json }
import ../rules/samples { Sample }
import ./bench
import ./pen
import ./selection
import ./slice
import ./studio

// The largest design that the page can make is a fifth of this.
const most_bytes = 1_000_000

pub action open(next: Design) {
  queue if running

  pen.pick_up(none)
  has_changed = next != studio.design
  if has_changed and not (await may_replace()) { return }

  selection.select(none)
  slice.choose(none)
  bench.go_to(0)
  studio.replace_with(next)
  if has_changed {
    toasts.show("Opened “{next.title}”. Undo brings back the design before it.")
  }
}

// A sample can always be opened again, but this may be the only copy of her own design.
fn may_replace() -> Bool {
  if Sample.all.any(sample => sample.design() == studio.design) { return true }
  await dialog.confirm(
    "Replace “{studio.design.title}”?",
    detail: "The browser keeps only one design, and Undo lasts only until you close or reload "
      + "the page. To keep this one, save it to a file first.",
    accept: "Replace it",
    is_destructive: true,
  )
}

pub action open_file(file: File) {
  queue if running

  text = if Files.size(file) <= most_bytes { await Files.read_text(file) } else { none }
  if from_json(text else "") is some(next) {
    open(next)
  } else {
    toasts.show("That file isn't a design that was saved from this page.", kind: :error)
  }
}

pub fn save() {
  Files.download(File([json.encode(studio.design)], "{studio.design.title}.mola.json"))
}
