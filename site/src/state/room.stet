// Which part of the job is showing.
import ../rules/pattern { Step }
import ./bench
import ./studio

pub table Mode | label: Str {
  design       | "Design"
  steps        | "Step through"
}

pub var mode = Mode.design

// She designs on the finished panel.
pub live time: Int = if @mode is :steps { bench.time } else { studio.pattern.end() }

pub live step: Step? = if @mode is :steps { bench.step } else { none }

pub fn enter(next: Mode) {
  bench.go_to(bench.steps_done)
  @mode = next
}
