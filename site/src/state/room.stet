// Which part of the job is showing.
import ../rules/aiming { line_across }
import ../rules/flags { Flag }
import ../rules/pattern { Step }
import ./bench
import ./pen
import ./selection
import ./slice
import ./studio

pub table Mode | label: Str {
  design       | "Design"
  steps        | "Step through"
  guides       | "Print guides"
}

pub var mode = Mode.design

// She designs on the finished panel.
pub live time: Int = if @mode is :steps { bench.time } else { studio.pattern.end() }

pub live step: Step? = if @mode is :steps { bench.step } else { none }

pub fn enter(next: Mode) {
  bench.go_to(bench.steps_done)
  pen.pick_up(none)
  slice.choose(none)
  @mode = next
}

// Rewinds to before a narrow place was cut, and opens one of its shapes. The section stays across
// the place, so that she can watch it widen.
pub fn adjust(flag: Flag, shape: Int) {
  bench.go_to(min(bench.steps_done, Step { cut: flag.cuts[0], act: :cut }.number()))
  enter(:design)
  selection.select(shape)
  slice.choose(line_across(flag.spot(), studio.panel))
}
