// The design that is open, its history, and the pattern that is worked out from it.
import storage
import extra/undo
import widgets/toasts
import ../rules/design { Design, from_json }
import ../rules/dye { Dye }
import ../rules/pattern { Pattern, Worked }
import ../rules/samples { Sample }
import ./bench
import ./hand

live saved = storage.slot(
  "design",
  Sample.fish.design(),
  from_text: from_json,
  on.outside_change: start_over(),
)

var history = undo.History<Design>.new(max_steps: 200)

// The last change, which needn't be worked out again to be shown.
var worked: Worked? = none

pub live design = @saved.value
pub live panel = @design.panel
pub live dyes: List<Dye> = @design.dyes()

pub live pattern = if @worked is some(last) and last.design == @design {
  last.pattern
} else {
  Pattern(@design)
}

pub live can_undo = @history.can_undo()
pub live can_redo = @history.can_redo()

pub fn change(make_change: fn(edit Design)) {
  var next = copy @design
  make_change(edit next)
  replace_with(next)
}

pub fn replace_with(next: Design) {
  if next == @design { return }
  @history.record(@design)
  show(next)
}

pub fn undo_change() {
  var next = copy @design
  if @history.undo(edit next) { show(next) }
}

pub fn redo_change() {
  var next = copy @design
  if @history.redo(edit next) { show(next) }
}

// Cloth can't be uncut, so the work rewinds to before the first cut that the change alters.
fn show(next: Design) {
  hand.abandon()
  ready = Worked(next)
  steps = min(bench.steps_done, @pattern.steps_shared(ready.pattern))
  if not save(ready) {
    toasts.show("The design was changed in another tab. Here it is as it stands.", kind: :warning)
    return start_over()
  }

  @worked = ready
  bench.go_to(steps)
}

// A tab that was frozen may have missed another's save. This then returns false, and saves nothing.
// It takes a design that has been worked out, so one that hangs the page is gone after a reload.
fn save(next: Worked) -> Bool {
  seen = copy @design
  @saved.change(newest => {
    is_current = newest == seen
    if is_current { newest = copy next.design }
    is_current
  })
}

// Another tab has saved a design, which Undo mustn't erase.
fn start_over() {
  @history.clear()
  hand.abandon()
  bench.go_to(0)
}
